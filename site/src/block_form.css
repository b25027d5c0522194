.times { display: grid; grid-template-columns: 1fr 1fr; gap: .75rem }
footer .danger { margin-right: auto }
