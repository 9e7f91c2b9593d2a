date,tree,job
2024-04-10,Cascade,repot
2025-03-25,Old Red,repot
2025-04-12,Cascade,heavy prune
2026-09-10,Old Red,feed
2026-11-08,Old Red,heavy prune
2026-11-15,Cascade,wire
