.note { max-width: 24rem; white-space: pre-wrap; overflow-wrap: anywhere }
