<!doctype html>
<html lang="en">
<head>
  <meta charset="utf-8">
  <meta name="viewport" content="width=device-width, initial-scale=1">
  <meta name="description" content="Map two differently bundled quotes onto one list of needs, price in the gaps, and see which is really cheaper.">
  <title>Two Quotes Made Comparable</title>
  %SCRIPTS%
  %STYLES%
</head>
<body></body>
</html>
