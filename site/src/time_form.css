form { display: grid; flex: 1; gap: 0.4rem; padding-block: 0.6rem }
p { margin: 0 }

/* The buttons are beside the field, where a phone's keyboard can't cover them. */
.entry { display: flex; align-items: center; gap: 0.4rem }
.entry input { flex: 1; width: 0 }
.entry button { margin: 0 }
