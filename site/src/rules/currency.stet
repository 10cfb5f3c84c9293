// The currencies that a comparison can be in. amounts.stet says which signs fit each.
import json { Json }

pub table Currency | code: Str {
  usd              | "USD"
  eur              | "EUR"
  gbp              | "GBP"
  cad              | "CAD"
  aud              | "AUD"
  chf              | "CHF"
  inr              | "INR"
}

Currency is Json
