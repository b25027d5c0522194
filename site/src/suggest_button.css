button { width: 7.5rem }
