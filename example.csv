time,event,blocks,crew
2026-08-03 22:00,made,20,
2026-08-04 04:00,requested,12,Yaw
2026-08-04 04:30,collected,12,Yaw
2026-08-04 04:45,discarded,2,
2026-08-04 05:00,requested,10,Ama
2026-08-04 05:10,collected,6,Ama
2026-08-04 06:00,requested,5,Kofi
2026-08-04 07:00,made,30,
2026-08-04 07:15,collected,4,Ama
2026-08-04 07:30,collected,5,Kofi
