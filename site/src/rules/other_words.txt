AD AH AW AX EH EX HA HO ID LO MA OK OW PA PI UH UM YE YO

ADS AFT AHA AMP APP ASS AWL AYE BAA BAH BAM BIB BIO BOB BOO BOP BOT BRA BRO BUM BYE CAD CAM CAW COB
CON COO COP COX CUD CUR DAD DEF DIE DIS DOC DON DOS DUB DUD DUH DUN EEK EKE EON ERE ERG ERR ETA FAB
FAD FAX FEZ FIB FIE FOB FOP FRO GAB GAD GAG GAL GAY GEE GNU GOB GOD GOO GUN GYM HAG HAH HAW HEH HEW
HEX HEY HMM HOB HOD HUH ICK IDS IFS ILK INS IRK ISM JAG JIB JUT KEN LAM LAX LEA LEE LEI LOB LOO LOP
LOX LUG LYE MAC MAR MAW MAX MEH MID MIL MOD MOM MOO MUM NAB NAH NAY NIB NIT NIX NTH NUB OAF OFT OHM
OHO OLE OOH OPS ORC OVA PAH PAP PEC PEE PEP PER PIC PIP PIX POI POL POO POW POX PRO PUG PUS RAD RAH
REF REM REP REV RHO ROC ROE RUE SAC SAX SEC SEX SIC SIN SIS SOD SOP SOT STY SUE SUP TAD TAM TAT TAU
THO THY TIC TIT TOM TOR TOT TSK TUT TUX UGH UMP UPS VEX VIE VIM WAD WAN WEE WOK WOO WOW WRY YAP YAW
YAY YEA YEN YEP YIN YIP YON YUK YUM YUP ZAG ZAP ZED ZEN ZIG ZIT

ABET ABLY ABUT ACED ACES ACME ACNE ACTS ADDS AFAR AGAR AGES AGOG AHEM AHOY AIDE AIDS AILS AIMS AIRS
AIRY AJAR AKIN ALAS ALES ALGA ALMS ALUM AMOK AMPS ANEW ANKH ANON ANTE ANTI ANTS APED APES APEX APPS
APSE AQUA ARCS ARIA ARID ARKS ARMS ARTS ARTY ASHY ASKS ATOP AURA AVER AVID AVOW AWED AWES AWRY AXED
AXES AXLE AYES BABE BABY BADE BAGS BAIL BALK BALM BANS BARB BARD BARS BASK BASS BATS BAWL BAYS BEAU
BECK BEDS BEES BEGS BERG BERM BETA BETS BEVY BIAS BIDE BIDS BIER BILE BINS BITS BLAB BLAH BLED BLIP
BLOB BLOC BLOG BLUR BOAS BODE BOGS BOLA BOLE BOLL BOMB BONG BONY BOON BOOR BOOS BOSS BOTS BOWS BOYS
BRAD BRAE BRAG BRAS BRAY BRED BRIE BRIG BUCK BUDS BUFF BUGS BULK BUNK BUNS BUNT BUOY BURP BURR BURY
BUST BUTS BUTT BUYS BUZZ BYTE CABS CANS CANT CAPS CARB CARP CARS CASK CATS CEDE CHAD CHAR CHEW CHIC
CHIT CHOW CHUG CHUM CLEF CLOD CLOP COAX COBS COCO CODA CODS COGS COKE COLA COMA COMP CONS COOP COOS
COOT COPS COSY COTS COUP COWL COWS COZY CRAW CRED CRUD CRUX CUBS CUED CUES CUFF CULL CULT CUPS CURB
CURD CURT CUSP CUTS CYAN CZAR DABS DADS DAFT DAIS DAMS DANK DAUB DAYS DAZE DEAD DEAF DEBT DEEM DEFT
DEFY DELI DELL DEMO DENS DENY DEWY DIED DIES DIGS DIKE DILL DIMS DING DINS DINT DIPS DIRE DISC DISK
DIVA DODO DOER DOFF DOGS DOLT DONS DOOM DOPE DORK DORM DORY DOTH DOTS DOUR DRAB DRAM DRAT DRAY DRUG
DUBS DUCT DUDE DUDS DUEL DUES DUKE DULL DULY DUMB DUMP DUNG DUNK DUOS DUPE DYED DYER DYES EARS EATS
EAVE EBBS EDDY EDGY EELS EGGS EGOS EKED ELAN ELKS ELMS EMIR EMUS ENDS ENVY EONS ERAS ERGO ERRS ESPY
ETCH EURO EVES EVIL EWER EWES EXPO EYED EYES FADS FAIN FAKE FANS FATS FAUN FAUX FAZE FEES FEND FENS
FEST FETA FETE FEUD FIAT FIEF FIFE FIGS FINK FINS FIRS FITS FIZZ FLAB FLAK FLAN FLAY FLEX FLOG FLUB
FLUE FLUX FOCI FOES FOGS FOUL FOXY FRAY FUME FUNK FURL FURS FURY FUSS FUZZ GAFF GAGA GAGS GAIT GALA
GALL GALS GAPS GARB GASH GASP GAWK GEEK GELS GEMS GENE GENT GERM GETS GIBE GIGS GILD GILT GINS GIRD
GIST GLAM GLEE GLIB GLOB GLOP GLUM GLUT GNAT GNAW GNUS GOAD GOBS GODS GONG GOOF GOON GORE GORY GOSH
GOUT GRAD GRAN GRAY GREY GROG GRUB GUFF GULP GUMS GUNK GUNS GURU GUSH GUTS GUYS GYMS HACK HAGS HAKE
HALE HAMS HANK HARK HART HASH HASP HAST HATH HATS HAZY HECK HEFT HELL HEMP HEMS HENS HERS HEWN HEWS
HICK HIPS HISS HITS HOAR HOAX HOBO HOCK HOED HOES HOGS HOLY HOPS HOVE HUBS HUED HUES HUFF HUGS HULA
HULK HUMS HUNK HURL HUSK HUTS HYMN HYPE IBEX IBIS ICED ICES ICKY IDES IDLY IFFY ILLS IMAM IMPS INFO
INKS INKY INNS IONS IOTA IRKS JABS JACK JAIL JAMB JAMS JARS JAVA JAWS JAYS JAZZ JEAN JEEP JEER JERK
JEST JETS JIBE JIGS JILT JINX JIVE JOBS JOGS JOLT JOTS JOWL JOYS JUDO JUGS JUNK JURY JUTE JUTS KALE
KART KEGS KEYS KICK KIDS KILL KINK KISS KITH KITS KIWI KNAP LABS LACY LADS LAGS LAIN LAMA LANK LAPS
LASE LASS LATH LAUD LAVE LAWS LAYS LAZE LAZY LEAS LEEK LEER LEES LEGS LEST LETS LEVY LEWD LICE LIDS
LIED LIEN LIES LIEU LILT LIMO LIMY LING LIPS LIRA LISP LITE LOAM LOBS LOCH LOCI LODE LOGE LOGO LOGS
LOIN LOLL LOON LOOS LOOT LOPE LOPS LORN LOTS LOUT LOWS LUAU LUBE LUGE LUGS LULL LURK LUST LYNX LYRE
MACE MAGE MAGI MAIM MAMA MANS MAPS MARL MARS MASS MATH MATS MAUL MAWS MAYO MEAD MEEK MEGA MELD MEME
MEOW MESA MESS META METE MEWL MEWS MICA MIEN MIME MINI MINK MINX MIRE MISS MITE MITT MOBS MOCK MODS
MOLT MOMS MONO MOOS MOOT MOPE MOPS MORN MOTE MOWN MOWS MUCK MUFF MUGS MULL MUMS MURK MUSH MUSK MUTT
MYTH NABS NAGS NAPE NAPS NARY NAVE NAYS NEAP NERD NETS NEWT NIBS NICK NIGH NIPS NITS NODS NOEL NOPE
NORM NOSH NOSY NOVA NUDE NUKE NULL NUMB NUNS NUTS OAFS OAKS OARS OATS ODDS ODES ODOR OFFS OGLE OGRE
OHMS OILS OILY OINK OKAY OKRA ONES ONUS ONYX OOPS OPTS OPUS ORBS ORCA ORES OUCH OURS OUST OUTS OUZO
OWED OWES OWLS OWNS OXEN PADS PALL PALS PANG PANS PAPA PARE PARS PATE PATS PAWS PAYS PEAS PECK PEEK
PEEP PEGS PEND PENS PENT PEON PERK PERM PERT PESO PETS PEWS PHEW PIED PIES PIGS PING PINS PIPS PITA
PITH PITS PIXY PLEB PLED PLOD PLOP POCK PODS POKE POKY POLO POMP PONG POOH POPE POPS POSH POSY POTS
POUT PREP PRIG PRIM PROF PROM PROS PUBS PUCE PUCK PUFF PUGS PULP PUNK PUNS PUNY PUPA PUPS PURL PURR
PUTS PUTT PYRE QUAD QUAY QUID QUIP QUIZ RACY RAGA RAGS RAMS RAPS RAPT RASP RATS RAYS RAZE REDO REDS
REEK REFS REND REPO REPS REVS RHEA RIBS RICK RIDS RIFE RIFF RIGS RILE RILL RIME RIMS RIPS ROAN ROBS
RODS ROIL ROMP ROOD ROTA ROTE ROTS ROUT ROUX ROWS RUBE RUBS RUED RUES RUFF RUGS RUMP RUNE RUNS RUNT
RUSE RUSK RUTS SACK SACS SAGO SAGS SAPS SARI SASH SASS SATE SAWS SAYS SCAB SCAM SCAT SCOW SCUD SCUM
SEAS SECT SEER SEES SEMI SERE SERF SETS SEWN SEWS SHAG SHAH SHAM SHIM SHOD SHOO SHUN SICK SIFT SINE
SINS SIPS SIRE SIRS SITS SKEW SKIS SKIT SLAG SLAW SLAY SLEW SLOB SLOE SLOG SLOP SLUM SLUR SMOG SMUG
SNAG SNIT SNOB SNOT SNUB SOBS SODS SONS SOPS SOWS SOYA SPAM SPAS SPAY SPEC SPEW SPIT SPRY SPUD STAT
STET STUD STUN SUBS SUDS SUED SUES SUET SULK SUMO SUMP SUMS SUNS SUPS SWAB SWAG SWIG SWUM SYNC TABS
TACO TACT TAGS TALC TAMP TANG TANS TAPS TARE TARN TARO TARP TARS TAUT TEAS TEAT TECH TEED TEEM TEES
TEMP TENS TEXT THEE THOU THUG THUS TICS TIES TIFF TINE TING TINS TIPS TOED TOES TOFF TOFU TOGA TONG
TONS TOOT TOPS TORT TOTE TOTS TOUT TOWS TOYS TRAD TRIG TROD TROY TSAR TUBS TUCK TUFT TUGS TUSK TUTU
TWEE TWIT TWOS TYKE TYPO TYRE UGLY UNTO URNS USES VAMP VANS VARY VATS VEER VEND VETS VIBE VIED VIES
VILE VIOL VOID VOLT VOWS WACK WADS WAFT WAGS WAIF WALE WARS WAST WATT WAVY WAXY WAYS WEAL WEAN WEBS
WEDS WEFT WELD WELT WEND WETS WHAM WHEE WHET WHEW WHEY WHIR WHIT WHIZ WHOA WICK WIGS WILE WILY WIMP
WINS WIRY WITS WOES WOKS WOMB WONT WOOF WOOS WRIT YAKS YAMS YANK YAPS YAWL YEAH YELP YETI YEWS YOGI
YORE YOWL YUCK YULE YURT ZANY ZAPS ZING ZIPS ZOOM ZOOS

ACING ALLEY ALLOT ASTER BUTTE CANAL CAVER CHARD CROSS DRAPE EATER ELATE ELECT EMOTE GAINS GRAPE
HALLO HEIRS HONES HOVEL INKER INTER LATHE MODES NIGHT OLDEN PARED PLASH PLEAS PRIES RATER RATIO
RAVEL REFER RETCH RIGHT ROWEL ROWER SCAPE SERVE SINGE SPARS SPICE STEAD TARRY TRACT TRIPE TRUMP
TWEEN UMBER UNSET UTTER VENUE VILLA

EASTER HALLOW HATTER HEREBY LATTER LEANER LEASED LENDER REAMER SPARSE THORNY WALLOW

FARTHER PARSLEY TONIGHT
