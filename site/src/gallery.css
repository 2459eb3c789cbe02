.more { display: block; margin: 10px auto 8px; }
