id,email,country,joined
1,bo@example.com,SE,2026-03-01
2,Ann@example.com,GB,2025-11-20
3,cy@example.com,SE,2025-06-14
4,di@example.com,,2026-01-31
