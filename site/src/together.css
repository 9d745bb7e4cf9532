p { margin: 0 }
.partners { font-weight: 500; overflow-wrap: anywhere }
