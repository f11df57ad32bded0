p { margin: 0 }
.hold p:not(:last-child) { margin-bottom: .5rem }
.open-end { border-style: dashed; background: none; box-shadow: none }
.open-end p { flex: 1 1 16rem }
