input { width: 100%; margin: 0; }
