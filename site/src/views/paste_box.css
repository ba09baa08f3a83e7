textarea { min-height: 5rem; max-height: 16rem }

.alert { display: grid; justify-items: start; gap: 0.5rem }
.send { display: flex; align-items: center; justify-content: space-between; gap: 0.75rem }
.send button { flex: none }
.trials { display: flex; flex-wrap: wrap; align-items: baseline; gap: 0.25rem 0.6rem; font-size: 0.8rem }
.trials button { font-size: inherit }
