site,party,date,stage,discharge
Low Ford,Reid & Okafor,2023-02-14,0.328,0.787
Low Ford,Müller & Tane,2023-03-26,0.489,2.259
Cableway,Reid & Okafor,2023-05-20,1.292,19.165
Mill Bridge,Müller & Tane,2023-07-13,0.788,6.605
Low Ford,Reid & Okafor,2023-09-13,0.277,0.466
Cableway,Müller & Tane,2023-11-16,1.909,41.846
Low Ford,Silva & Reid,2024-01-18,0.427,1.318
Mill Bridge,Müller & Tane,2024-03-23,0.666,4.676
Cableway,Reid & Okafor,2024-05-02,2.483,69.277
Mill Bridge,Müller & Tane,2024-06-14,0.919,9.465
Low Ford,Müller & Tane,2024-07-24,0.407,1.429
Cableway,Silva & Reid,2024-08-31,1.568,27.413
Low Ford,Müller & Tane,2024-10-30,0.361,1.031
Mill Bridge,Müller & Tane,2024-12-20,0.530,2.701
Mill Bridge,Reid & Okafor,2025-02-10,1.155,15.009
Mill Bridge,Silva & Reid,2025-03-22,0.671,5.822
Low Ford,Reid & Okafor,2025-05-07,0.232,0.543
Cableway,Müller & Tane,2025-07-05,1.724,35.897
Low Ford,Müller & Tane,2025-08-18,0.391,1.824
Mill Bridge,Silva & Reid,2025-10-18,0.582,4.270
Cableway,Silva & Reid,2025-12-12,2.196,57.202
Mill Bridge,Silva & Reid,2026-01-26,0.863,9.658
Low Ford,Müller & Tane,2026-03-24,0.343,1.398
Cableway,Müller & Tane,2026-05-15,1.313,21.964
