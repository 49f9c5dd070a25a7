.when-fields { display: grid; grid-template-columns: repeat(auto-fit, minmax(8.5rem, 1fr)); gap: 1rem }
.post-fields { display: grid; gap: .5rem }
.post-fields > button { justify-self: start }
.post-field { display: grid; grid-template-columns: 1fr auto; gap: .5rem; align-items: start }
.post-field input { width: 100%; max-width: none }
.travel-field { max-width: 10rem }
