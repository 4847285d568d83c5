/* The look would cut this off before its time, on a phone. */
.held { white-space: normal }
