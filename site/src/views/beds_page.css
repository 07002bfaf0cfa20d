.walk { grid-template-columns: 9.5rem 1fr; align-items: center; font-size: 1rem; font-weight: 400 }
.walk input { width: 100%; max-width: none }
