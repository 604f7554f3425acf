A made-up log
<ADIF_VER:5>3.1.4 <EOH>
<CALL:6>OK1ABC <QSO_DATE:8>19921231 <TIME_ON:4>2355 <BAND:3>40m <MODE:2>CW <EOR>
<CALL:6>OK1ABC <QSO_DATE:8>20240301 <TIME_ON:4>0900 <BAND:3>20m <MODE:2>CW <EOR>
<CALL:9>DL/W1AW/P <QSO_DATE:8>20240301 <TIME_ON:4>1200 <BAND:3>20m <MODE:3>SSB <EOR>
<CALL:6>DL1XYZ <QSO_DATE:8>20240301 <TIME_ON:4>1230 <BAND:3>20m <MODE:2>CW <EOR>
<CALL:5>KH6XX <QSO_DATE:8>20240302 <TIME_ON:4>0400 <BAND:3>20m <MODE:3>FT8 <EOR>
<CALL:8>W1AW/KH6 <QSO_DATE:8>20240302 <TIME_ON:4>0500 <BAND:3>40m <MODE:2>CW <EOR>
<CALL:6>JA1AAA <QSO_DATE:8>20240302 <TIME_ON:4>0800 <BAND:3>40m <MODE:2>CW <EOR>
<CALL:6>VK2BBB <QSO_DATE:8>20240302 <TIME_ON:4>0930 <BAND:3>20m <MODE:3>SSB <EOR>
<CALL:8>G4CCC/MM <QSO_DATE:8>20240303 <TIME_ON:4>1000 <BAND:3>20m <MODE:3>SSB <EOR>
<CALL:7>F5DDD/P <QSO_DATE:8>20240303 <TIME_ON:4>1100 <BAND:3>40m <MODE:3>SSB <EOR>
