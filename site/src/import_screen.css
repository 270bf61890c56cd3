textarea { height: 24rem; max-height: 50dvh; field-sizing: fixed; white-space: pre }
.columns { align-items: start; --column-width: 22rem; --gap: 2.5rem }
.code-warning { display: grid; gap: 0.5rem }
.code-warning p { margin: 0 }
