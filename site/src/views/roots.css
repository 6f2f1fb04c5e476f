.root { width: auto; min-width: 0; max-width: 100%; text-overflow: ellipsis }
