li { flex-wrap: wrap }
li:last-child { border-bottom: 0 }
.what { flex: 1 1 18rem }
b { font-weight: 600 }
.move { max-width: none; margin-bottom: 0.35rem }
