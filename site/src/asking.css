p { margin: 0; white-space: normal }
.ask { justify-self: start; white-space: normal }
