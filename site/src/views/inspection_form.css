.lines { display: grid; grid-template-columns: minmax(0, 1.3fr) repeat(2, minmax(0, 1fr)); align-items: center; gap: 0.5rem 0.75rem }
.lines > span { font-weight: 500 }
b, small { display: block; overflow-wrap: anywhere }
input { width: 100% }
