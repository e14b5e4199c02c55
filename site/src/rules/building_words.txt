AM AN AS AT BE BY DO GO HE HI IF IN IS IT ME MY NO OF OH ON OR OX SO TO UP US WE

ACE ACT ADD ADO AGE AGO AID AIL AIM AIR ALE ALL AND ANT ANY APE APT ARC ARE ARK ARM ART ASH ASK ATE
AWE AXE BAD BAG BAN BAR BAT BAY BED BEE BEG BET BID BIG BIN BIT BOA BOG BOW BOX BOY BUD BUG BUN BUS
BUT BUY CAB CAN CAP CAR CAT COD COG COT COW COY CRY CUB CUE CUP CUT DAB DAM DAY DEN DEW DID DIG DIM
DIN DIP DOE DOG DOT DRY DUE DUG DUO DYE EAR EAT EBB EEL EGG EGO ELF ELK ELM EMU END ERA EVE EWE EYE
FAN FAR FAT FED FEE FEN FEW FIG FIN FIR FIT FIX FLU FLY FOE FOG FOR FOX FRY FUN FUR GAP GAS GEL GEM
GET GIG GIN GOT GUM GUT GUY HAD HAM HAS HAT HAY HEM HEN HER HID HIM HIP HIS HIT HOE HOG HOP HOT HOW
HUB HUE HUG HUM HUT ICE ICY ILL IMP INK INN ION IRE ITS IVY JAB JAM JAR JAW JAY JET JIG JOB JOG JOT
JOY JUG KEG KEY KID KIN KIT LAB LAD LAG LAP LAW LAY LED LEG LET LID LIE LIP LIT LOG LOT LOW MAD MAN
MAP MAT MAY MEN MET MIX MOB MOP MOW MUD MUG NAG NAP NET NEW NIL NIP NOD NOR NOT NOW NUN NUT OAK OAR
OAT ODD ODE OFF OIL OLD ONE OPT ORB ORE OUR OUT OWE OWL OWN PAD PAL PAN PAR PAT PAW PAY PEA PEG PEN
PET PEW PIE PIG PIN PIT PLY POD POP POT PRY PUB PUN PUP PUT RAG RAM RAN RAP RAT RAW RAY RED RIB RID
RIG RIM RIP ROB ROD ROT ROW RUB RUG RUM RUN RUT RYE SAD SAG SAP SAT SAW SAY SEA SEE SET SEW SHE SHY
SIP SIR SIT SIX SKI SKY SLY SOB SON SOW SOY SPA SPY SUB SUM SUN TAB TAG TAN TAP TAR TAX TEA TEE TEN
THE TIE TIN TIP TOE TON TOO TOP TOW TOY TRY TUB TUG TWO URN USE VAN VAT VET VIA VOW WAG WAR WAS WAX
WAY WEB WED WET WHO WHY WIG WIN WIT WOE WON YAK YAM YES YET YEW YOU ZIP ZOO

ABLE ACHE ACID ACRE AGED ALLY ALOE ALSO ALTO AMEN AMID ARCH AREA ARMY ATOM AUNT AUTO AWAY AXIS BACK
BAIT BAKE BALD BALE BALL BAND BANE BANG BANK BARE BARK BARN BASE BASH BATH BEAD BEAK BEAM BEAN BEAR
BEAT BEEF BEEN BEER BEET BELL BELT BEND BENT BEST BIKE BILL BIND BIRD BITE BLOT BLOW BLUE BOAR BOAT
BODY BOIL BOLD BOLT BOND BONE BOOK BOOM BOOT BORE BORN BOTH BOUT BOWL BRAN BRAT BREW BRIM BROW BULB
BULL BUMP BURN BUSH BUSY CAFE CAGE CAKE CALF CALL CALM CAME CAMP CANE CAPE CARD CARE CART CASE CASH
CAST CAVE CELL CENT CHAP CHAT CHEF CHIN CHIP CHOP CITE CITY CLAD CLAM CLAN CLAP CLAW CLAY CLIP CLOG
CLOT CLUB CLUE COAL COAT CODE COIL COIN COLD COLT COMB COME CONE COOK COOL COPE COPY CORD CORE CORK
CORN COST COVE CRAB CRAG CRAM CREW CRIB CROP CROW CUBE CURE CURL CUTE DALE DAME DAMP DARE DARK DARN
DART DASH DATA DATE DAWN DEAL DEAN DEAR DECK DEED DEEP DEER DENT DESK DIAL DICE DIET DIME DINE DIRT
DISH DIVE DOCK DOES DOLE DOLL DOME DONE DOOR DOSE DOTE DOVE DOWN DOZE DRAG DRAW DREW DRIP DROP DRUM
DUAL DUCK DUET DUNE DUSK DUST DUTY EACH EARL EARN EASE EAST EASY ECHO EDGE EDIT ELSE EMIT EPIC EVEN
EVER EXAM EXIT FACE FACT FADE FAIL FAIR FALL FAME FANG FARE FARM FAST FATE FAWN FEAR FEAT FEED FEEL
FEET FELL FELT FERN FILE FILL FILM FIND FINE FIRE FIRM FISH FIST FIVE FLAG FLAP FLAT FLAW FLAX FLEA
FLED FLEE FLEW FLIP FLIT FLOE FLOP FLOW FOAL FOAM FOIL FOLD FOLK FOND FONT FOOD FOOL FOOT FORD FORE
FORK FORM FORT FOUR FOWL FREE FRET FROG FROM FUEL FULL FUND FUSE GAIN GALE GAME GANG GAPE GATE GAVE
GAZE GEAR GIFT GILL GIRL GIVE GLAD GLEN GLOW GLUE GOAL GOAT GOES GOLD GOLF GONE GOOD GOWN GRAB GRAM
GREW GRID GRIM GRIN GRIP GRIT GROW GULF GULL GUST HAIL HAIR HALF HALL HALO HALT HAND HANG HARD HARE
HARM HARP HATE HAUL HAVE HAWK HAZE HEAD HEAL HEAP HEAR HEAT HEED HEEL HEIR HELD HELM HELP HERB HERD
HERE HERO HIDE HIGH HIKE HILL HILT HIND HINT HIRE HIVE HOLD HOLE HOME HONE HONK HOOD HOOF HOOK HOOP
HOOT HOPE HORN HOSE HOST HOUR HOWL HUGE HULL HUMP HUNG HUNT HURT HUSH ICON IDEA IDLE IDOL INCH INTO
IRIS IRON ISLE ITCH ITEM JADE JOIN JOKE JUMP JUST KEEL KEEN KEEP KELP KEPT KILN KILT KIND KING KITE
KNEE KNEW KNIT KNOB KNOT KNOW LACE LACK LADY LAID LAIR LAKE LAMB LAME LAMP LAND LANE LARD LARK LASH
LAST LATE LAVA LAWN LEAD LEAF LEAK LEAN LEAP LEFT LEND LENS LENT LESS LIAR LICK LIFE LIFT LIKE LILY
LIMB LIME LIMP LINE LINK LINT LION LIST LIVE LOAD LOAF LOAN LOBE LOCK LOFT LONE LONG LOOK LOOM LOOP
LORD LORE LOSE LOSS LOST LOUD LOVE LUCK LUMP LUNG LURE LUSH LUTE MADE MAID MAIL MAIN MAKE MALE MALL
MALT MANE MANY MARE MARK MART MASH MASK MAST MATE MAZE MEAL MEAN MEAT MEET MELT MEMO MEND MENU MERE
MESH MICE MILD MILE MILK MILL MIND MINE MINT MIST MOAN MOAT MODE MOLD MOLE MONK MOOD MOON MOOR MORE
MOSS MOST MOTH MOVE MUCH MULE MUSE MUST MUTE NAIL NAME NAVY NEAR NEAT NECK NEED NEON NEST NEWS NEXT
NICE NINE NODE NONE NOOK NOON NOSE NOTE NOUN OATH OBEY OBOE OMEN OMIT ONCE ONLY ONTO OOZE OPAL OPEN
ORAL OVAL OVEN OVER PACE PACK PACT PAGE PAID PAIL PAIN PAIR PALE PALM PANE PANT PARK PART PASS PAST
PATH PAVE PAWN PEAK PEAL PEAR PEAT PEEL PEER PELT PEST PICK PIER PIKE PILE PILL PINE PINK PINT PIPE
PITY PLAN PLAY PLEA PLOT PLOW PLOY PLUG PLUM PLUS POEM POET POLE POLL POND PONY POOL POOR PORE PORK
PORT POSE POST POUR PRAM PRAY PREY PROD PROP PROW PULL PUMA PUMP PUNT PURE PUSH QUIT RACE RACK RAFT
RAGE RAID RAIL RAIN RAKE RAMP RANG RANK RANT RARE RASH RATE RAVE READ REAL REAM REAP REAR REED REEF
REEL REIN RELY RENT REST RICE RICH RIDE RIFT RIND RING RINK RIOT RIPE RISE RISK RITE ROAD ROAM ROAR
ROBE ROCK RODE ROLE ROLL ROOF ROOK ROOM ROOT ROPE ROSE ROSY ROVE RUBY RUDE RUIN RULE RUNG RUSH RUST
SAFE SAGA SAGE SAID SAIL SAKE SALE SALT SAME SAND SANE SANG SANK SAVE SCAN SCAR SEAL SEAM SEAR SEAT
SEED SEEK SEEM SEEN SEEP SELF SELL SEND SENT SHED SHIN SHIP SHOE SHOP SHOT SHOW SHUT SIDE SIGH SIGN
SILK SILL SILO SILT SING SINK SITE SIZE SKID SKIM SKIN SKIP SLAB SLAM SLAP SLAT SLED SLID SLIM SLIP
SLIT SLOT SLOW SLUG SNAP SNIP SNOW SNUG SOAK SOAP SOAR SOCK SODA SOFA SOFT SOIL SOLD SOLE SOLO SOME
SONG SOON SOOT SORE SORT SOUL SOUP SOUR SOWN SPAN SPAR SPAT SPED SPIN SPOT SPUN SPUR STAB STAG STAR
STAY STEM STEP STEW STIR STOP STOW STUB SUCH SUIT SUNG SUNK SURE SURF SWAM SWAN SWAP SWAT SWAY SWIM
TACK TAIL TAKE TALE TALK TALL TAME TANK TAPE TART TASK TAXI TEAK TEAL TEAM TEAR TEEN TELL TEND TENT
TERM TERN TEST THAN THAT THAW THEM THEN THEY THIN THIS THUD TICK TIDE TIDY TIED TIER TILE TILL TILT
TIME TINT TINY TIRE TOAD TOIL TOLD TOLL TOMB TOME TONE TOOK TOOL TORE TORN TOSS TOUR TOWN TRAM TRAP
TRAY TREE TREK TRIM TRIO TRIP TROT TRUE TUBA TUBE TUNA TUNE TURF TURN TWIG TWIN TYPE UNDO UNIT UPON
URGE USED USER VAIN VALE VANE VASE VAST VEAL VEIL VEIN VENT VERB VERY VEST VETO VIAL VICE VIEW VINE
VISA VOLE VOTE WADE WAGE WAIL WAIT WAKE WALK WALL WAND WANE WANT WARD WARE WARM WARN WARP WART WARY
WASH WASP WAVE WEAK WEAR WEED WEEK WEEP WEIR WELL WENT WEPT WERE WEST WHAT WHEN WHIM WHIP WHOM WIDE
WIFE WILD WILL WILT WIND WINE WING WINK WIPE WIRE WISE WISH WISP WITH WOKE WOLF WOOD WOOL WORD WORE
WORK WORM WORN WOVE WRAP WREN YARD YARN YAWN YEAR YELL YOGA YOKE YOLK YOUR ZEAL ZERO ZEST ZINC ZONE

ABIDE ABOUT ABOVE ACORN ACTOR ADAPT ADORE ADORN AFTER AGAIN AGENT AGILE AHEAD AISLE ALARM ALERT
ALIKE ALIVE ALLOW ALOFT ALONE ALONG ALOUD ALTER AMBER AMBLE AMEND AMONG AMPLE AMUSE ANGEL ANGER
ANGLE ANKLE APART APPLE APRON ARENA ARISE AROMA AROSE ARROW ASHEN ASIDE ASPEN ASSET ATLAS ATONE
ATTIC AVOID AWAIT AWAKE AWARD AWARE BACON BADGE BAKER BANJO BARGE BARON BASIN BATCH BATHE BATON
BEACH BEARD BEAST BEGAN BEGIN BEGUN BEING BELLY BELOW BENCH BERRY BIRCH BISON BLACK BLADE BLAME
BLAND BLANK BLAST BLAZE BLEAK BLEAT BLEND BLESS BLINK BLOCK BLOOM BLOWN BLUSH BOARD BOAST BONUS
BOOST BOOTH BOUND BRACE BRAID BRAIN BRAKE BRAND BRASH BRAVE BREAD BREAK BREED BRICK BRIDE BRING
BRINK BRISK BROAD BROOK BROOM BROTH BROWN BRUSH CABIN CABLE CAMEL CANDY CANOE CAPER CARGO CAROL
CARRY CATCH CATER CEDAR CHAIN CHAIR CHAMP CHANT CHARM CHART CHASE CHEAP CHEAT CHEER CHESS CHEST
CHILL CHIME CHINA CHORE CHOSE CIDER CLAMP CLASH CLASP CLEAN CLEAR CLEFT CLICK CLIMB CLING CLOCK
CLONE CLOSE CLOTH CLOUD CLOVE CLOWN COAST COMET CORAL COUNT COVER COVET CRACK CRAFT CRAMP CRANE
CRANK CRASH CRATE CRAVE CRAZE CREAM CREED CREEK CREST CRISP CROWD CROWN CRUSH CRUST DANCE DEALT
DELAY DELTA DINER DITCH DIVER DOZEN DRAFT DRAIN DRAKE DRAMA DRANK DRAWN DREAD DREAM DRIFT DRILL
DRINK DRIVE DRONE DROVE EAGER EAGLE EARLY EARTH EASEL EATEN EIGHT ELBOW ELDER ELOPE EMBER ENTER
EVENT EVERY FABLE FAINT FAIRY FANCY FEAST FEVER FEWER FINAL FINCH FLAIR FLAKE FLAME FLARE FLASH
FLEET FLICK FLING FLINT FLOAT FLOCK FLOOD FLOOR FLOUR FLOWN FLUSH FLUTE FORCE FORGE FORGO FORTH
FORTY FOUND FRAIL FRAME FROST FROWN GAMER GHOST GIANT GIVEN GLADE GLAND GLARE GLASS GLAZE GLEAM
GLEAN GLIDE GLINT GLOBE GLOVE GOOSE GORGE GRACE GRADE GRAIN GRAND GRANT GRAPH GRASP GRASS GRATE
GRAVE GREAT GREED GREEN GREET GRILL GRIND GRIPE GROAN GROOM GROVE GROWL GROWN HABIT HANDY HARDY
HASTE HAVEN HAZEL HEARD HEART HEATH HEAVE HEDGE HELLO HERON HINGE HOIST HONEY HONOR HORSE HOTEL
HOUND HOUSE HOVER HUMAN IDEAL INLET INNER IRATE IRONY IVORY KNEAD KNEEL KNELT KNOWN LABEL LADEN
LADLE LANCE LARGE LASER LATCH LATER LAYER LEARN LEASE LEASH LEAST LEAVE LEDGE LEMON LEVER LIGHT
LIKEN LINEN LINER LIVER LODGE LOFTY LOVER LOWER LUCKY LUNAR LUNCH MAKER MANGO MANOR MAPLE MARCH
MARSH MASON MATCH MAYOR MEANT MEDAL MELON METAL METER MINOR MINTY MISTY MODEL MOIST MONEY MONTH
MOOSE MOTEL MOTOR MOUND MOUNT MOUSE MOUTH MOVIE NEVER NIECE NOBLE NOISE NORTH NOTCH NOVEL OASIS
OCEAN OFFER OFTEN OLIVE ONION ONSET OPERA ORBIT ORDER ORGAN OTHER OTTER OUNCE OUTER OWNER PAINT
PANDA PANEL PAPER PARTY PASTE PATCH PATIO PEACE PEACH PEARL PECAN PEDAL PETAL PHONE PIANO PILOT
PINCH PIPER PITCH PLACE PLAID PLAIN PLANE PLANK PLANT PLATE PLEAD PLEAT PLUME PLUMP PLUSH POINT
POLAR POPPY PORCH POUND POWER PRANK PRAWN PRESS PRICE PRIDE PRIME PRINT PRONE PROSE PROVE PROWL
QUART QUILT QUITE RADIO RAISE RALLY RANCH RANGE RAVEN REACH REACT READY REALM REBEL REGAL RELAY
RENEW REPAY RESET RIDGE RIGID RIPEN RISEN RIVAL RIVER ROAST ROBIN ROBOT ROCKY ROOST ROUND ROUTE
ROVER ROYAL RULER RUSTY SALAD SALON SALTY SANDY SATIN SCALE SCANT SCARE SCARF SCENT SCONE SCOOP
SCOPE SCORE SCORN SCOUT SCRAP SCREW SCRUB SEDAN SEVEN SEVER SHADE SHAKE SHALL SHAME SHAPE SHARD
SHARE SHARK SHARP SHAVE SHAWL SHEAF SHEAR SHEEP SHEET SHELF SHELL SHINE SHINY SHIRE SHOOT SHORE
SHORT SHOUT SHOVE SHOWN SHRUB SINCE SIREN SKATE SKILL SLACK SLANT SLATE SLEEP SLEET SLICE SLIDE
SLIME SLING SLOPE SLOTH SLUMP SLUSH SMALL SMART SMASH SMELL SMELT SMILE SNAIL SNAKE SNARE SNORE
SNOUT SNOWY SOBER SOLAR SOLID SONAR SOUND SOUTH SPACE SPADE SPARE SPARK SPAWN SPEAK SPEAR SPEED
SPELL SPEND SPENT SPIKE SPILL SPINE SPIRE SPITE SPOIL SPOKE SPOOL SPOON SPORE SPORT SPOUT SPRAY
SPRIG STACK STAGE STAIN STAIR STAKE STALE STALK STALL STAMP STAND STANK STARE STARK START STATE
STEAK STEAL STEAM STEEL STEEP STEER STERN STICK STILL STILT STING STINT STOAT STOLE STONE STONY
STOOD STOOL STOOP STORE STORK STORM STORY STOUT STOVE STRAP STRAW STRAY STRIP STUMP SUITE SUPER
SWAMP SWARM SWEAR SWEAT SWEEP SWEET SWELL SWEPT SWINE SWING SWORD SWORE SWORN TABLE TAKEN TALON
TAPER TAPIR TASTE TEACH TEASE TEMPO TENOR TENTH THANK THEFT THEIR THEME THERE THESE THICK THIGH
THINE THING THINK THORN THOSE THREE THREW THROW TIGER TIMER TIRED TITLE TOAST TODAY TOKEN TONAL
TONIC TOOTH TOPAZ TOPIC TORCH TOTAL TOUCH TOWEL TOWER TRACE TRACK TRADE TRAIL TRAIN TRAIT TRAMP
TRASH TREAD TREAT TREND TRIAL TRIBE TRICK TRIED TROLL TROOP TROUT TROVE TRUCK TRUNK TRUST TULIP
TUNER TUTOR TWEAK TWEED TWICE TWINE UNDER UNITE UNITY UNTIL UPPER UPSET URBAN USAGE USHER VALET
VALUE VAPOR VENOM VERSE VISIT VISOR VOWEL WAFER WAGER WAGON WAIST WAKEN WASTE WATCH WATER WAVER
WEARY WEAVE WEDGE WEIGH WHALE WHEAT WHEEL WHERE WHILE WHINE WHITE WHOLE WHOSE WIDEN WIDOW WINDY
WITCH WOMAN WOMEN WORLD WORTH WOUND WOVEN WRATH WRING WRITE WROTE YEARN YEAST YOUNG YOUTH

ABROAD ABSENT ACROSS ADVICE AFLOAT AMOUNT ANCHOR ANIMAL ANSWER ANTHEM ANYONE APPEAR ARCHER AROUND
ARREST ASCENT ASHORE ASLEEP ASPIRE ASSENT ASSURE ATTEND ATTIRE AVENUE AWAKEN BALLAD BALLOT BANDIT
BANKER BANNER BANTER BARELY BARREL BARREN BARROW BASKET BATTEN BEACON BEAKER BEARER BEATEN BEAVER
BECAME BECOME BEFORE BEHALF BEHAVE BEHIND BEHOLD BELONG BESIDE BESTOW BETRAY BEWARE BEYOND BITTEN
BONNET BORDER BORROW BOTHER BOUNCE BRANCH BREACH BREATH BRIDGE BRIGHT BROKEN BROWSE BUCKET BUDGET
BURDEN BURROW BUTTER BUTTON CACKLE CAMERA CAMPER CANDLE CANNOT CANOPY CANYON CARPET CARROT CARTON
CASTLE CAVERN CELLAR CHANCE CHANGE CHAPEL CHARGE CHEERY CHERRY CHROME CINDER CLAMOR CLEVER CLOSET
CLOVER COBWEB COMBAT COPPER CORNER COTTON COWARD COWBOY CRADLE CRATER CRAYON CREATE CREDIT DAMAGE
DAMPEN DANCER DANGER DARKEN DEALER DECENT DEFEAT DEFEND DEMAND DENTAL DEPART DEPEND DESIRE DETAIL
DINNER DIVINE DOLLAR DOMAIN DONATE DONKEY DRAGON DRAWER DREAMY DRIVER EARNER EARTHY ELEVEN ENABLE
ENDEAR ENDING ENGINE ENRICH ENTIRE ESCAPE ESTATE FALLEN FALLOW FARMER FATHER FATHOM FELINE FELLOW
FINGER FLIGHT FLOWER FORAGE FOREST FORGET FORGOT FORMAL FORMAT FRIEND FRINGE FROSTY FROZEN GALLOP
GARDEN GATHER GENTLE GINGER GLANCE GOBLET GOLDEN GOPHER GRATER GRAVEL GROUND GROWER GROWTH HAMLET
HAMMER HAMPER HANDLE HANGER HARDEN HARDLY HEARTH HEARTY HEATER HEAVEN HELMET HERALD HERMIT HIDDEN
HOLLOW HONEST HORNET HUMBLE HUNTER IMPACT IMPAIR IMPART IMPORT INCOME INDEED INDOOR INFORM INLAND
INSECT INSIDE INTEND INVENT INWARD ISLAND ITSELF JACKET KERNEL KINDLE KITTEN LADDER LAGOON LAMENT
LATENT LATHER LAWYER LEADER LEGEND LESSON LETTER LINGER LISTEN LIZARD LOCKET LONELY LOTION LOVELY
MAGNET MANAGE MANTLE MARBLE MARGIN MARINE MARKET MARMOT MARROW MASTER MEADOW MELLOW MELTED MEMBER
MENTOR METHOD MITTEN MODERN MODEST MOMENT MONKEY MOTHER MOTION NAPKIN NARROW NATION NEARBY NEARLY
NECTAR NEEDLE NOBODY NORMAL NOTICE NOTION NUMBER OFFICE ORANGE ORCHID ORIENT OUTFIT OUTLAW OUTLET
OUTPUT OUTRUN PACING PACKET PALACE PALATE PALLET PANTRY PARDON PARENT PARROT PASTEL PASTRY PATENT
PATROL PATRON PEANUT PEBBLE PENCIL PERSON PETITE PHRASE PIGEON PIGLET PILLAR PILLOW PIRATE PLANET
PLATER PLEASE PLEDGE PLENTY POCKET POETRY POLITE PONDER PORTAL POSTER POTATO POTION POTTER PRAISE
PRANCE PREACH PREFER PRIEST PRINCE PROFIT PROPER PROVEN PUPPET RABBIT RACKET RAISIN RAMBLE RANGER
RANSOM RATHER RATION READER REALLY REASON RECENT RECORD REDEEM REFORM REFUSE REGAIN REGARD RELATE
RELENT REMAIN REMARK REMIND REMOTE REMOVE RENDER RENTAL REPAIR REPEAT REPORT RESENT RESORT RETAIL
RETIRE RETURN REVEAL REWARD RIBBON RICHES RIDDLE RIPPLE ROSTER ROTATE RUBBER RUNWAY SAILOR SALMON
SAMPLE SCARCE SCREAM SCREEN SCRIPT SEARCH SEASON SECOND SECRET SEESAW SELDOM SELECT SENATE SHADOW
SHAKEN SHOVEL SHOWER SHRINK SIGNAL SILENT SILVER SINGER SISTER SKATER SLEEPY SLIVER SLOGAN SLOWER
SOFTEN SONNET SORROW SPARED SPHERE SPIDER SPINAL SPIRIT SPLASH SPLINT SPOKEN SPREAD SPRING SPRINT
SPROUT STABLE STAPLE STARCH STARRY STATUE STEADY STEREO STRAIN STRAND STREAM STREET STRIDE STRING
STRIPE STRONG SUMMER SUMMIT SUNKEN SUNLIT SUNSET SUPPER SWITCH TABLET TACKLE TAILOR TALENT TAMPER
TANGLE TARGET TEACUP TEAPOT TEMPER TEMPLE TENANT TENDER TENDON TENNIS THATCH THEIRS THREAD THREAT
THRILL THROAT THRONE THROWN THRUSH TICKET TIMBER TINDER TINKER TIPTOE TOWARD TRADER TRAVEL TREATY
TRENCH TROWEL TUNDRA TUNNEL TURNIP TWELVE TWITCH UNABLE UNFAIR UNFOLD UNITED UNLESS UNLOCK UNREST
UNSEEN UNTOLD UPBEAT UPDATE UPHILL UPHOLD UPROAR UPSIDE UPTOWN UPWARD VALLEY VANISH VELVET VENDOR
VIOLET WAITER WALLET WALNUT WALRUS WANDER WARDEN WARMTH WEALTH WEASEL WEAVER WEIGHT WHEEZE WILLOW
WINDOW WINNER WINTER WISDOM WITHIN WONDER WOODEN WORTHY WREATH WRITER YELLOW

AGAINST ALREADY AMONGST ANOTHER ANTHILL ARCHWAY BANDAGE BARGAIN BEDROCK BEDROOM BEEHIVE BENEATH
BETWEEN BLANKET BLISTER BLOSSOM BRACKET BROTHER CABBAGE CABINET CARAVAN CARRIER CENTRAL CERTAIN
CHANNEL CHAPTER CHARITY CHARTER CHATTER CHEATER CHIMNEY CLEANER COMFORT COMPASS CONSENT CONTAIN
CONTENT COTTAGE COUNTRY COURAGE CROWBAR CURRENT CURTAIN CUSHION DARLING DAYTIME DOLPHIN DOORMAT
DORMANT DRAWING DREAMER EARRING EARTHEN EASTERN ENDLESS EVENING EXPLAIN FEATHER FORTUNE FORWARD
FREEDOM FURTHER GALLERY GARLAND GATEWAY GENERAL GLISTEN GRANDMA HABITAT HAMSTER HANDBAG HARMONY
HARVEST HATCHET HAYWIRE HEALTHY HEARING HEATHER HERRING HIGHWAY HILLTOP HISTORY HOLIDAY HOSTAGE
HOWEVER ICEBERG INHERIT INSTEAD KINGDOM KITCHEN LANTERN LEATHER LEGROOM LEOPARD LIGHTEN MANAGER
MANDATE MANSION MEANDER MILLION MINERAL MISSION MISTAKE MONARCH MONSTER MORNING MUSTARD NETWORK
NOTHING NOWHERE OATMEAL ORCHARD OUTCOME OUTDOOR OUTLINE OUTPOST OUTSIDE OVERALL OVERLAP PACKAGE
PAINTER PANTHER PARTNER PASSAGE PASTURE PATHWAY PATIENT PATTERN PAYMENT PEASANT PENGUIN PIONEER
PLANTER PLATTER PLEASED POPCORN PORTION POSTAGE PRESENT PRETEND PRINTER PROBLEM PRODUCT PROGRAM
PROMISE PROTECT PROTEST PUMPKIN RAILWAY RAINBOW RAMPART READING REDWOOD RELEASE REPLACE RESERVE
RESTORE RETREAT SANDBAR SANDBOX SCARLET SCATTER SEAFOOD SEAGULL SEASIDE SEAWEED SETBACK SHALLOW
SHATTER SHELTER SHORTEN SHUTTER SLENDER SLIPPER SNOWMAN SOCIETY SOMEONE SPARKLE SPARROW SPINACH
SPLURGE STARTLE STATION STEAMER STORAGE STRANGE STRETCH STUDENT SUNBEAM SUNRISE SUPPORT SWALLOW
SWEATER TEACHER THEATER THEREBY THICKET THINKER THISTLE THUNDER TRACTOR TRAILER TRAINER TREETOP
TRUMPET UPRIGHT UPSTART VILLAGE VINTAGE WARFARE WARRANT WASHOUT WEATHER WEBSITE WEDDING WEEKEND
WELCOME WESTERN WHEREAS WHISKER WHISPER WHISTLE WITHOUT WITNESS
