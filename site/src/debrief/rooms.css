/* The longer findings don't fit on one line of a phone. */
.status { white-space: normal }
