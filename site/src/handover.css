.handovers form { flex: 0 1 auto }
