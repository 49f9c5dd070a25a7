.row-buttons { display: inline-flex; gap: .25rem; margin-block: -.5rem; vertical-align: middle }
.row-buttons button { margin: 0 }
.set-aside { display: flex; flex-wrap: wrap; align-items: center; gap: .25rem .5rem; margin-top: .25rem; font-weight: 400; overflow-wrap: anywhere }
