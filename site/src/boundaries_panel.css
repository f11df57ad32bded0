p { margin: 0 }
.open-end { border-style: dashed; background: none; box-shadow: none }
.open-end p { flex: 1 1 16rem }
