.note { outline: none; }
.tip { color: var(--mint); font-weight: 700; }
button { justify-self: start; background: #2d3873; color: var(--cream); }
button:hover { background: #3b4890; }
