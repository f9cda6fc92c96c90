edition,date,copies
CD,2025-11-30,25000
CD,2025-12-31,15000
CD,2026-01-31,8000
Deluxe LP,2026-01-31,10000
Single,2025-12-31,2500
