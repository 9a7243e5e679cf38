# Bits are numbered as in a DBC file: bit 0 is the least significant bit of the first byte.
numbering lsb0

signal coolant_temp
  frame 0x18FEEE00
  start 0
  length 8
  order little
  signed no
  factor 1
  offset -40
  unit °C
  gap 15s
  fault above 105 for 25s
  unavailable 0xFB to 0xFF

# This is the low half of the second byte, and then all of the third.
signal battery_current
  frame 0x2A0
  start 11
  length 12
  order big
  signed yes
  factor 0.1
  offset 0
  unit A
  gap 15s
  fault outside -80 to 120 for 5s
