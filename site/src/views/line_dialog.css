/* The footer has a line of its own. */
details { border: 0 }
