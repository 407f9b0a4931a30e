hole,from_mm,to_mm,domain
DH1,0,2000,granite
DH1,2000,3000,fault
DH2,0,600,fault
DH2,600,1500,granite
