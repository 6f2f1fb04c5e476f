.toolbar input[type="search"] { width: 13rem }
