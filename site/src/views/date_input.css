span { display: flex; flex: 1; min-width: 0 }
input { width: 100%; min-width: 0; font-size: 1rem }
