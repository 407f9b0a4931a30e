hole,run_from_mm,run_to_mm,piece_from_mm,piece_to_mm,piece_sound,break_below
DH1,0,1500,0,700,yes,mechanical
DH1,0,1500,700,780,yes,natural
DH1,0,1500,780,1450,,
DH1,1500,3000,1500,1900,,
DH1,1500,3000,1950,2150,no,
DH2,0,500,,,,
DH2,500,1500,550,1300,,
