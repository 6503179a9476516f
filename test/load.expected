build: 2000000
look up: 7997921944
store or remove: 1875051932
read rows: 70547717687
read columns: 70547717687
strips of rows: 70547717687
strips of columns: 70547717687
rectangles: 35183693870
transpose: 70547717687
regroup rows: 70547717687
regroup columns: 70547717687
map: 141097310374
build the other: 500000
combine shared: -2742199
combine all: 73050726048
grid: 3513299272
remove rows: 1687545
remove columns: 1518815
left: 57104617468 by rows, 57104617468 by columns
build: 2000000
look up: 8002419905
store or remove: 1874586067
read rows: 70526458145
read columns: 70526458145
strips of rows: 70526458145
strips of columns: 70526458145
rectangles: 8797597906
transpose: 70526458145
regroup rows: 70526458145
regroup columns: 70526458145
map: 141054791290
build the other: 500000
combine shared: -1704737
combine all: 73028963606
grid: 867333325
remove rows: 1688502
remove columns: 1519641
left: 57151028838 by rows, 57151028838 by columns
