p { margin: 0 }
.ask { justify-self: start; white-space: normal }
