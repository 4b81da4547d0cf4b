form { display: grid; grid-template-columns: minmax(0, 1fr); gap: 0.9rem; max-width: none }
.schedule { display: grid; gap: 0.3rem }
.times { display: flex; flex-wrap: wrap; align-items: center; justify-content: space-between; gap: 0.4rem }
.times label { display: flex; align-items: center; gap: 0.5rem; font-size: 0.95rem; font-weight: 700; white-space: nowrap }
.times input { width: 4.5rem; font-weight: 700; text-align: center }
.times p { margin: 0; font-size: 0.85rem }
.times b { font-size: 1.05rem }
