.series { display: grid; grid-template-columns: repeat(3, minmax(0, 1fr)); gap: .75rem }
textarea { min-height: 8rem; max-height: 16rem }
