.segmented { display: flex; margin-top: 0.6rem }
.segmented button { flex: 1 }
