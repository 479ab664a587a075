.title { display: inline-flex; max-width: 100%; white-space: pre }
.field, .crop { overflow: hidden; text-overflow: ellipsis }
.crop { flex: none; max-width: 100% }
