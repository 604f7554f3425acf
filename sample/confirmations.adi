Made-up confirmations
<ADIF_VER:5>3.1.4 <EOH>
<CALL:6>OK1ABC <QSO_DATE:8>19930101 <TIME_ON:4>0004 <BAND:3>40m <MODE:2>CW <QSL_RCVD:1>Y <EOR>
<CALL:6>OK1ABC <QSO_DATE:8>20240301 <TIME_ON:4>0902 <BAND:3>20m <MODE:2>CW <QSL_RCVD:1>Y <EOR>
<CALL:9>DL/W1AW/P <QSO_DATE:8>20240301 <TIME_ON:4>1147 <BAND:3>20m <MODE:3>USB <QSL_RCVD:1>Y <EOR>
<CALL:6>DL1XYZ <QSO_DATE:8>20240301 <TIME_ON:4>1230 <BAND:3>20m <MODE:2>CW <QSL_RCVD:1>Y <EOR>
<CALL:5>KH6XX <QSO_DATE:8>20240302 <TIME_ON:4>0401 <BAND:3>20m <MODE:4>DATA <QSL_RCVD:1>Y <EOR>
<CALL:8>W1AW/KH6 <QSO_DATE:8>20240302 <TIME_ON:4>0500 <BAND:3>40m <MODE:2>CW <QSL_RCVD:1>N <EOR>
<CALL:6>JA1AAA <QSO_DATE:8>20240302 <TIME_ON:4>1700 <BAND:3>40m <MODE:2>CW <QSL_RCVD:1>Y <EOR>
<CALL:6>VK2BBB <QSO_DATE:8>20240302 <TIME_ON:4>0930 <BAND:3>15m <MODE:3>SSB <QSL_RCVD:1>Y <EOR>
<CALL:8>G4CCC/MM <QSO_DATE:8>20240303 <TIME_ON:4>1000 <BAND:3>20m <MODE:3>SSB <QSL_RCVD:1>Y <EOR>
<CALL:5>F5DDD <QSO_DATE:8>20240303 <TIME_ON:4>1101 <BAND:3>40m <MODE:3>SSB <QSL_RCVD:1>Y <EOR>
