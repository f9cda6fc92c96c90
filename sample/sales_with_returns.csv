edition,date,copies
CD,2025-11-30,25000
CD,2025-12-31,15000
CD,2026-01-31,8000
Deluxe LP,2026-01-31,10000
Single,2025-12-31,2500
CD,2026-04-01,3000
CD,2026-06-30,-4000
CD,2026-07-01,3000
CD,2026-09-30,-12000
CD,2026-10-01,7001
