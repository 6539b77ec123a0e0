<svg xmlns='http://www.w3.org/2000/svg' width='1052' height='508' viewBox='0 0 1052 508' font-family='Georgia, serif' font-size='14' fill='#33291f'>
<title>Diamonds in a brick wall</title>
<rect width='1052' height='508' fill='#faf6ec'/>
<text x='56' y='42' font-size='22'>4 complete diamonds</text>
<text x='56' y='66'>Wall 32 by 13 quarter bricks, bond LS, diamonds of 4 headers a side, plinth 5, top 1, margin 2</text>
<g transform='translate(56 240) scale(12 -12)' stroke='#e6dcc8' stroke-width='0.13'>
<rect class='three_quarter' x='0' y='0' width='3' height='1' fill='#dc9160'/>
<rect class='stretcher' x='7' y='0' width='4' height='1' fill='#c06242'/>
<rect class='header' x='11' y='0' width='2' height='1' fill='#c06242'/>
<rect class='stretcher' x='13' y='0' width='4' height='1' fill='#b25237'/>
<rect class='header' x='17' y='0' width='2' height='1' fill='#b25237'/>
<rect class='stretcher' x='19' y='0' width='4' height='1' fill='#c46a47'/>
<rect class='stretcher' x='23' y='0' width='4' height='1' fill='#c46a47'/>
<rect class='header' x='27' y='0' width='2' height='1' fill='#b25237'/>
<rect class='three_quarter' x='29' y='0' width='3' height='1' fill='#dc9160'/>
<rect class='three_quarter' x='0' y='1' width='3' height='1' fill='#de9564'/>
<rect class='three_quarter' x='7' y='1' width='3' height='1' fill='#d98c5c'/>
<rect class='stretcher' x='10' y='1' width='4' height='1' fill='#c46a47'/>
<rect class='header' x='14' y='1' width='2' height='1' fill='#c06242'/>
<rect class='stretcher' x='16' y='1' width='4' height='1' fill='#c06242'/>
<rect class='three_quarter' x='25' y='1' width='3' height='1' fill='#df9968'/>
<rect class='stretcher' x='28' y='1' width='4' height='1' fill='#c46a47'/>
<rect class='header' x='0' y='2' width='2' height='1' fill='#b25237'/>
<rect class='three_quarter' x='8' y='2' width='3' height='1' fill='#de9564'/>
<rect class='header' x='11' y='2' width='2' height='1' fill='#c06242'/>
<rect class='stretcher' x='13' y='2' width='4' height='1' fill='#b25237'/>
<rect class='header' x='17' y='2' width='2' height='1' fill='#b9583a'/>
<rect class='three_quarter' x='26' y='2' width='3' height='1' fill='#de9564'/>
<rect class='three_quarter' x='29' y='2' width='3' height='1' fill='#df9968'/>
<rect class='stretcher' x='0' y='3' width='4' height='1' fill='#c06242'/>
<rect class='header' x='4' y='3' width='2' height='1' fill='#c46a47'/>
<rect class='stretcher' x='6' y='3' width='4' height='1' fill='#c46a47'/>
<rect class='stretcher' x='10' y='3' width='4' height='1' fill='#b9583a'/>
<rect class='header' x='14' y='3' width='2' height='1' fill='#b9583a'/>
<rect class='stretcher' x='16' y='3' width='4' height='1' fill='#c06242'/>
<rect class='header' x='20' y='3' width='2' height='1' fill='#c46a47'/>
<rect class='header' x='22' y='3' width='2' height='1' fill='#c06242'/>
<rect class='stretcher' x='24' y='3' width='4' height='1' fill='#c46a47'/>
<rect class='stretcher' x='28' y='3' width='4' height='1' fill='#c06242'/>
<rect class='three_quarter' x='0' y='4' width='3' height='1' fill='#df9968'/>
<rect class='header' x='3' y='4' width='2' height='1' fill='#c06242'/>
<rect class='header' x='5' y='4' width='2' height='1' fill='#b25237'/>
<rect class='stretcher' x='7' y='4' width='4' height='1' fill='#b9583a'/>
<rect class='header' x='11' y='4' width='2' height='1' fill='#c46a47'/>
<rect class='stretcher' x='13' y='4' width='4' height='1' fill='#b25237'/>
<rect class='header' x='17' y='4' width='2' height='1' fill='#b25237'/>
<rect class='stretcher' x='19' y='4' width='4' height='1' fill='#b9583a'/>
<rect class='header' x='23' y='4' width='2' height='1' fill='#c46a47'/>
<rect class='stretcher' x='25' y='4' width='4' height='1' fill='#b25237'/>
<rect class='three_quarter' x='29' y='4' width='3' height='1' fill='#de9564'/>
<rect class='header' x='0' y='5' width='2' height='1' fill='#b9583a'/>
<rect class='dark_header' x='2' y='5' width='2' height='1' fill='#2c2f3b'/>
<rect class='dark_header' x='4' y='5' width='2' height='1' fill='#373643'/>
<rect class='dark_header' x='6' y='5' width='2' height='1' fill='#343645'/>
<rect class='dark_header' x='8' y='5' width='2' height='1' fill='#272932'/>
<rect class='dark_header' x='10' y='5' width='2' height='1' fill='#272932'/>
<rect class='dark_header' x='12' y='5' width='2' height='1' fill='#2c2f3b'/>
<rect class='dark_header' x='14' y='5' width='2' height='1' fill='#373643'/>
<rect class='dark_header' x='16' y='5' width='2' height='1' fill='#2c2f3b'/>
<rect class='dark_header' x='18' y='5' width='2' height='1' fill='#343645'/>
<rect class='dark_header' x='20' y='5' width='2' height='1' fill='#373643'/>
<rect class='dark_header' x='22' y='5' width='2' height='1' fill='#2c2f3b'/>
<rect class='dark_header' x='24' y='5' width='2' height='1' fill='#272932'/>
<rect class='dark_header' x='26' y='5' width='2' height='1' fill='#343645'/>
<rect class='dark_header' x='28' y='5' width='2' height='1' fill='#373643'/>
<rect class='header' x='30' y='5' width='2' height='1' fill='#b9583a'/>
<rect class='three_quarter' x='0' y='6' width='3' height='1' fill='#de9564'/>
<rect class='header' x='3' y='6' width='2' height='1' fill='#c46a47'/>
<rect class='dark_header' x='5' y='6' width='2' height='1' fill='#272932'/>
<rect class='dark_header' x='7' y='6' width='2' height='1' fill='#272932'/>
<rect class='header' x='9' y='6' width='2' height='1' fill='#b9583a'/>
<rect class='dark_header' x='11' y='6' width='2' height='1' fill='#373643'/>
<rect class='dark_header' x='13' y='6' width='2' height='1' fill='#343645'/>
<rect class='header' x='15' y='6' width='2' height='1' fill='#c46a47'/>
<rect class='dark_header' x='17' y='6' width='2' height='1' fill='#2c2f3b'/>
<rect class='dark_header' x='19' y='6' width='2' height='1' fill='#343645'/>
<rect class='header' x='21' y='6' width='2' height='1' fill='#b9583a'/>
<rect class='dark_header' x='23' y='6' width='2' height='1' fill='#2c2f3b'/>
<rect class='dark_header' x='25' y='6' width='2' height='1' fill='#373643'/>
<rect class='header' x='27' y='6' width='2' height='1' fill='#c06242'/>
<rect class='three_quarter' x='29' y='6' width='3' height='1' fill='#de9564'/>
<rect class='header' x='0' y='7' width='2' height='1' fill='#b25237'/>
<rect class='dark_header' x='2' y='7' width='2' height='1' fill='#272932'/>
<rect class='dark_header' x='4' y='7' width='2' height='1' fill='#343645'/>
<rect class='header' x='6' y='7' width='2' height='1' fill='#b25237'/>
<rect class='dark_header' x='8' y='7' width='2' height='1' fill='#373643'/>
<rect class='dark_header' x='10' y='7' width='2' height='1' fill='#343645'/>
<rect class='header' x='12' y='7' width='2' height='1' fill='#b25237'/>
<rect class='dark_header' x='14' y='7' width='2' height='1' fill='#272932'/>
<rect class='dark_header' x='16' y='7' width='2' height='1' fill='#343645'/>
<rect class='header' x='18' y='7' width='2' height='1' fill='#b25237'/>
<rect class='dark_header' x='20' y='7' width='2' height='1' fill='#373643'/>
<rect class='dark_header' x='22' y='7' width='2' height='1' fill='#2c2f3b'/>
<rect class='header' x='24' y='7' width='2' height='1' fill='#b9583a'/>
<rect class='dark_header' x='26' y='7' width='2' height='1' fill='#343645'/>
<rect class='dark_header' x='28' y='7' width='2' height='1' fill='#272932'/>
<rect class='header' x='30' y='7' width='2' height='1' fill='#b9583a'/>
<rect class='three_quarter' x='0' y='8' width='3' height='1' fill='#d98c5c'/>
<rect class='dark_header' x='3' y='8' width='2' height='1' fill='#373643'/>
<rect class='header' x='5' y='8' width='2' height='1' fill='#c06242'/>
<rect class='header' x='7' y='8' width='2' height='1' fill='#c46a47'/>
<rect class='dark_header' x='9' y='8' width='2' height='1' fill='#272932'/>
<rect class='header' x='11' y='8' width='2' height='1' fill='#c06242'/>
<rect class='header' x='13' y='8' width='2' height='1' fill='#c46a47'/>
<rect class='dark_header' x='15' y='8' width='2' height='1' fill='#343645'/>
<rect class='header' x='17' y='8' width='2' height='1' fill='#c46a47'/>
<rect class='header' x='19' y='8' width='2' height='1' fill='#b25237'/>
<rect class='dark_header' x='21' y='8' width='2' height='1' fill='#343645'/>
<rect class='header' x='23' y='8' width='2' height='1' fill='#b25237'/>
<rect class='header' x='25' y='8' width='2' height='1' fill='#c46a47'/>
<rect class='dark_header' x='27' y='8' width='2' height='1' fill='#272932'/>
<rect class='three_quarter' x='29' y='8' width='3' height='1' fill='#df9968'/>
<rect class='header' x='0' y='9' width='2' height='1' fill='#c06242'/>
<rect class='dark_header' x='2' y='9' width='2' height='1' fill='#343645'/>
<rect class='dark_header' x='4' y='9' width='2' height='1' fill='#272932'/>
<rect class='header' x='6' y='9' width='2' height='1' fill='#b9583a'/>
<rect class='dark_header' x='8' y='9' width='2' height='1' fill='#343645'/>
<rect class='dark_header' x='10' y='9' width='2' height='1' fill='#373643'/>
<rect class='header' x='12' y='9' width='2' height='1' fill='#c06242'/>
<rect class='dark_header' x='14' y='9' width='2' height='1' fill='#343645'/>
<rect class='dark_header' x='16' y='9' width='2' height='1' fill='#343645'/>
<rect class='header' x='18' y='9' width='2' height='1' fill='#c06242'/>
<rect class='dark_header' x='20' y='9' width='2' height='1' fill='#272932'/>
<rect class='dark_header' x='22' y='9' width='2' height='1' fill='#373643'/>
<rect class='header' x='24' y='9' width='2' height='1' fill='#b9583a'/>
<rect class='dark_header' x='26' y='9' width='2' height='1' fill='#2c2f3b'/>
<rect class='dark_header' x='28' y='9' width='2' height='1' fill='#2c2f3b'/>
<rect class='header' x='30' y='9' width='2' height='1' fill='#c46a47'/>
<rect class='three_quarter' x='0' y='10' width='3' height='1' fill='#dc9160'/>
<rect class='header' x='3' y='10' width='2' height='1' fill='#c46a47'/>
<rect class='dark_header' x='5' y='10' width='2' height='1' fill='#2c2f3b'/>
<rect class='dark_header' x='7' y='10' width='2' height='1' fill='#373643'/>
<rect class='header' x='9' y='10' width='2' height='1' fill='#b25237'/>
<rect class='dark_header' x='11' y='10' width='2' height='1' fill='#272932'/>
<rect class='dark_header' x='13' y='10' width='2' height='1' fill='#272932'/>
<rect class='header' x='15' y='10' width='2' height='1' fill='#c46a47'/>
<rect class='dark_header' x='17' y='10' width='2' height='1' fill='#373643'/>
<rect class='dark_header' x='19' y='10' width='2' height='1' fill='#2c2f3b'/>
<rect class='header' x='21' y='10' width='2' height='1' fill='#b9583a'/>
<rect class='dark_header' x='23' y='10' width='2' height='1' fill='#373643'/>
<rect class='dark_header' x='25' y='10' width='2' height='1' fill='#373643'/>
<rect class='header' x='27' y='10' width='2' height='1' fill='#c46a47'/>
<rect class='three_quarter' x='29' y='10' width='3' height='1' fill='#dc9160'/>
<rect class='header' x='0' y='11' width='2' height='1' fill='#b9583a'/>
<rect class='header' x='2' y='11' width='2' height='1' fill='#c06242'/>
<rect class='header' x='4' y='11' width='2' height='1' fill='#b9583a'/>
<rect class='dark_header' x='6' y='11' width='2' height='1' fill='#2c2f3b'/>
<rect class='header' x='8' y='11' width='2' height='1' fill='#c06242'/>
<rect class='header' x='10' y='11' width='2' height='1' fill='#c46a47'/>
<rect class='dark_header' x='12' y='11' width='2' height='1' fill='#373643'/>
<rect class='header' x='14' y='11' width='2' height='1' fill='#b25237'/>
<rect class='header' x='16' y='11' width='2' height='1' fill='#c06242'/>
<rect class='dark_header' x='18' y='11' width='2' height='1' fill='#373643'/>
<rect class='header' x='20' y='11' width='2' height='1' fill='#b25237'/>
<rect class='header' x='22' y='11' width='2' height='1' fill='#b9583a'/>
<rect class='dark_header' x='24' y='11' width='2' height='1' fill='#343645'/>
<rect class='header' x='26' y='11' width='2' height='1' fill='#b9583a'/>
<rect class='stretcher' x='28' y='11' width='4' height='1' fill='#b25237'/>
<rect class='three_quarter' x='0' y='12' width='3' height='1' fill='#de9564'/>
<rect class='header' x='3' y='12' width='2' height='1' fill='#b25237'/>
<rect class='header' x='5' y='12' width='2' height='1' fill='#b9583a'/>
<rect class='stretcher' x='7' y='12' width='4' height='1' fill='#c46a47'/>
<rect class='header' x='11' y='12' width='2' height='1' fill='#c46a47'/>
<rect class='stretcher' x='13' y='12' width='4' height='1' fill='#c06242'/>
<rect class='header' x='17' y='12' width='2' height='1' fill='#c06242'/>
<rect class='stretcher' x='19' y='12' width='4' height='1' fill='#c46a47'/>
<rect class='header' x='23' y='12' width='2' height='1' fill='#b9583a'/>
<rect class='stretcher' x='25' y='12' width='4' height='1' fill='#c06242'/>
<rect class='three_quarter' x='29' y='12' width='3' height='1' fill='#de9564'/>
<rect class='lintel' x='2' y='2' width='6' height='1' fill='#bdb8ab'/>
<rect class='lintel' x='19' y='2' width='7' height='1' fill='#bdb8ab'/>
</g>
<g><title>door 3,4,2</title>
<rect x='95' y='219' width='42' height='18' fill='#4f7561' stroke='#3a5848' stroke-width='5'/>
<path d='M116 218v20' stroke='#3a5848' stroke-width='2'/></g>
<g><title>window 20,1,5,1</title>
<rect x='299' y='219' width='54' height='6' fill='#b7d0da' stroke='#fffdf6' stroke-width='5'/>
<path d='' stroke='#fffdf6' stroke-width='2'/></g>
<path d='M40 242H456' stroke='#33291f' stroke-width='3'/>
<path d='M56 245v5M104 245v5M152 245v5M200 245v5M248 245v5M296 245v5M344 245v5M392 245v5M440 245v5M47 192h5M47 144h5M47 96h5' stroke='#33291f'/>
<g font-size='11'><text x='56' y='263' text-anchor='middle'>0</text>
<text x='152' y='263' text-anchor='middle'>8</text>
<text x='248' y='263' text-anchor='middle'>16</text>
<text x='344' y='263' text-anchor='middle'>24</text>
<text x='440' y='263' text-anchor='middle'>32</text>
<text x='43' y='196' text-anchor='end'>4</text>
<text x='43' y='148' text-anchor='end'>8</text>
<text x='43' y='100' text-anchor='end'>12</text>
</g>
<rect x='56' y='293' width='48' height='12' fill='#b9583a'/><text x='120' y='304'>red</text><text x='176' y='304'>whole stretcher</text><text x='416' y='304' text-anchor='end'>23</text>
<rect x='56' y='317' width='24' height='12' fill='#b9583a'/><text x='120' y='328'>red</text><text x='176' y='328'>whole header</text><text x='416' y='328' text-anchor='end'>63</text>
<rect x='56' y='341' width='36' height='12' fill='#dc9160'/><text x='120' y='352'>red</text><text x='176' y='352'>cut to three quarters</text><text x='416' y='352' text-anchor='end'>18</text>
<rect x='56' y='365' width='12' height='12' fill='#dc9160'/><text x='120' y='376'>red</text><text x='176' y='376'>cut to one quarter</text><text x='416' y='376' text-anchor='end'>0</text>
<rect x='56' y='389' width='24' height='12' fill='#2c2f3b'/><text x='120' y='400'>dark</text><text x='176' y='400'>whole header</text><text x='416' y='400' text-anchor='end'>59</text>
<path d='M56 409h360' stroke='#33291f'/>
<g font-weight='bold'><text x='120' y='427'>all</text><text x='176' y='427'>pieces</text><text x='416' y='427' text-anchor='end'>163</text>
</g><rect x='56' y='449' width='48' height='12' fill='#bdb8ab'/><text x='120' y='460'>stone</text><text x='176' y='460'>lintel 6 by 1</text><text x='416' y='460' text-anchor='end'>1</text>
<rect x='56' y='473' width='48' height='12' fill='#bdb8ab'/><text x='120' y='484'>stone</text><text x='176' y='484'>lintel 7 by 1</text><text x='416' y='484' text-anchor='end'>1</text>

</svg>
