input[type=search] { width: 16rem; max-width: 60vw }
.row-link { font-weight: 600 }
.address { display: block }
