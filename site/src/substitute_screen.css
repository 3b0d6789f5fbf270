.substituted { max-height: 24rem; overflow-y: auto }
