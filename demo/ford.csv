site,party,date,stage,discharge
Ford,Reid,2024-01-10,0.250,0.107
Ford,Reid,2024-02-10,0.400,0.645
Ford,Reid,2024-03-10,0.600,2.46
Ford,Reid,2024-04-10,0.900,7.62
Ford,Reid,2024-05-10,1.200,17.4
Ford,Reid,2024-06-10,1.600,32.3
Ford,Reid,2024-07-10,2.100,58.6
Ford,Reid,2024-08-10,2.500,99.0
Ford,Reid,2024-09-10,3.000,173
Ford,Reid,2024-10-10,3.500,246
Ford,Reid,2025-01-10,0.880,8.90
