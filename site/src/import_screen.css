textarea { height: 24rem; max-height: 50dvh; field-sizing: fixed; white-space: pre }
.columns { align-items: start; --column-width: 22rem; --gap: 2.5rem }
