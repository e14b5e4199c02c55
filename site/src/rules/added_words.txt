LADE RIVE

ADDER CRAZY HAPPY HATCH MERRY MINER MUSIC SCREE UNLIT WHISK ZEBRA

ANTHER ASTERN FAMILY HEALTH ICICLE PATTER PUZZLE SCHOOL THANKS

FRIENDS GLACIER

BIRTHDAY MOUNTAIN

AVALANCHE CROSSWORD SNOWFLAKE WATERFALL
