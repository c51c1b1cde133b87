id,date,scheme,form,kg
S1,2026-03-20,ASC,peeled,4000
S2,2026-05-02,BAP,peeled,1300
S3,2026-05-25,,whole,5000
