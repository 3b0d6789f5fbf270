.classless { max-height: 16rem; overflow-y: auto }
