ACE ACT ADD ADO ADS AFT AGE AGO AID AIL AIM AIR ALE ALL ALP AMP AND ANT ANY APE APP APT ARC ARE ARK
ARM ART ASH ASK ASP ATE AUK AWE AWL AXE AYE BAA BAD BAG BAN BAR BAT BAY BED BEE BEG BET BIB BID BIG
BIN BIT BOA BOB BOG BOO BOW BOX BOY BRA BUD BUG BUM BUN BUS BUT BUY BYE CAB CAD CAM CAN CAP CAR CAT
CAW COB COD COG CON COO COP COT COW COY CRY CUB CUD CUE CUP CUR CUT DAB DAD DAM DAY DEN DEW DID DIE
DIG DIM DIN DIP DOE DOG DON DOT DRY DUB DUD DUE DUG DUO DYE EAR EAT EBB EEL EGG EGO EKE ELF ELK ELM
EMU END EON ERA ERE ERR EVE EWE EYE FAD FAN FAR FAT FAX FED FEE FEN FEW FEZ FIB FIG FIN FIR FIT FIX
FLU FLY FOB FOE FOG FOP FOR FOX FRO FRY FUN FUR GAB GAG GAL GAP GAS GAY GEL GEM GET GIG GIN GNU GOB
GOD GOO GOT GUM GUN GUT GUY GYM HAD HAG HAM HAS HAT HAY HEM HEN HER HEW HEX HEY HID HIM HIP HIS HIT
HOB HOE HOG HOP HOT HOW HUB HUE HUG HUM HUT ICE ICY ILK ILL IMP INK INN ION IRE IRK ITS IVY JAB JAM
JAR JAW JAY JET JIG JOB JOG JOT JOY JUG JUT KEG KEN KEY KID KIN KIT LAB LAD LAG LAP LAW LAX LAY LEA
LED LEE LEG LET LID LIE LIP LIT LOB LOG LOO LOP LOT LOW LUG LYE MAD MAN MAP MAR MAT MAW MAY MEN MET
MEW MID MIX MOB MOM MOO MOP MOW MUD MUG MUM NAB NAG NAP NAY NET NEW NIB NIL NIP NIT NOD NOR NOT NOW
NUB NUN NUT OAF OAK OAR OAT ODD ODE OFF OFT OHM OIL OLD ONE OPT ORB ORC ORE OUR OUT OVA OWE OWL OWN
PAD PAL PAN PAR PAT PAW PAY PEA PEG PEN PEP PER PET PEW PIE PIG PIN PIP PIT PLY POD POP POT POX PRO
PRY PUB PUG PUN PUP PUS PUT RAG RAM RAN RAP RAT RAW RAY RED REF REP REV RIB RID RIG RIM RIP ROB ROD
ROE ROT ROW RUB RUE RUG RUM RUN RUT RYE SAC SAD SAG SAP SAT SAW SAY SEA SEE SET SEW SHE SHY SIN SIP
SIR SIS SIT SIX SKI SKY SLY SOB SOD SON SOP SOW SOY SPA SPY STY SUB SUE SUM SUN SUP TAB TAD TAG TAN
TAP TAR TAT TAX TEA TEE TEN THE THY TIC TIE TIN TIP TOE TOG TOM TON TOO TOP TOR TOT TOW TOY TRY TUB
TUG TUT TWO UMP UPS URN USE VAN VAT VET VEX VIA VIE VIM VOW WAD WAG WAN WAR WAS WAX WAY WEB WED WEE
WET WHO WHY WIG WIN WIT WOE WOK WON WOO WOW WRY YAK YAM YAP YAW YEN YES YET YEW YIP YOU ZAP ZED ZEN
ZIP ZOO

ABED ABET ABLE ABLY ABUT ACED ACES ACHE ACHY ACID ACME ACNE ACRE ACTS ADDS AEON AFAR AGED AGES AGOG
AHEM AHOY AIDE AIDS AILS AIMS AIRS AIRY AJAR AKIN ALAS ALES ALGA ALLY ALMS ALOE ALPS ALSO ALTO ALUM
AMEN AMID AMMO AMOK AMPS ANEW ANON ANTE ANTS APED APES APEX APPS AQUA ARCH ARCS AREA ARIA ARID ARKS
ARMS ARMY ARTS ARTY ASHY ASKS ASPS ATOM ATOP AUKS AUNT AURA AUTO AVER AVID AVOW AWAY AWED AWES AWLS
AWRY AXED AXES AXIS AXLE AYES BAAS BABE BABY BACK BADE BAGS BAIL BAIT BAKE BALD BALE BALK BALL BALM
BAND BANE BANG BANK BANS BARB BARD BARE BARK BARN BARS BASE BASH BASK BASS BATH BATS BAWL BAYS BEAD
BEAK BEAM BEAN BEAR BEAT BEAU BEDS BEEF BEEN BEEP BEER BEES BEET BEGS BELL BELT BEND BENT BERG BEST
BETA BETS BEVY BIAS BIBS BIDE BIDS BIER BIKE BILE BILL BIND BINS BIRD BITE BITS BLAB BLED BLEW BLIP
BLOB BLOC BLOG BLOT BLOW BLUE BLUR BOAR BOAS BOAT BOBS BODE BODY BOGS BOIL BOLD BOLE BOLT BOMB BOND
BONE BONG BONY BOOK BOOM BOON BOOR BOOS BOOT BORE BORN BOSS BOTH BOUT BOWL BOWS BOXY BOYS BRAG BRAN
BRAS BRAT BRAY BRED BREW BRIE BRIG BRIM BROW BUCK BUDS BUFF BUGS BULB BULK BULL BUMP BUMS BUNG BUNK
BUNS BUNT BUOY BURN BURP BURR BURY BUSH BUSK BUST BUSY BUTT BUYS BUZZ BYES BYTE CABS CADS CAFE CAGE
CAKE CALF CALL CALM CAME CAMP CAMS CANE CANS CANT CAPE CAPS CARD CARE CARP CARS CART CASE CASH CASK
CAST CATS CAVE CAWS CEDE CELL CENT CHAP CHAR CHAT CHEF CHEW CHIC CHIN CHIP CHOP CHOW CHUG CHUM CITE
CITY CLAD CLAM CLAN CLAP CLAW CLAY CLEF CLIP CLOD CLOG CLOP CLOT CLUB CLUE COAL COAT COAX COBS CODA
CODE CODS COGS COIL COIN COKE COLA COLD COLT COMA COMB COME CONE CONS COOK COOL COOP COOS COPE COPS
COPY CORD CORE CORK CORN COST COSY COTS COUP COVE COWL COWS COZY CRAB CRAG CRAM CREW CRIB CROP CROW
CRUD CRUX CUBE CUBS CUED CUES CUFF CULL CULT CUPS CURB CURD CURE CURL CURS CURT CUSP CUTE CUTS CYAN
CYST CZAR DABS DADS DAFT DAIS DALE DAME DAMP DAMS DANK DARE DARK DARN DART DASH DATA DATE DAUB DAWN
DAYS DAZE DEAD DEAF DEAL DEAN DEAR DEBT DECK DEED DEEM DEEP DEER DEFT DEFY DELI DELL DEMO DENS DENT
DENY DESK DEWY DIAL DICE DIED DIES DIET DIGS DIKE DILL DIME DIMS DINE DING DINS DINT DIPS DIRE DIRT
DISC DISH DISK DIVA DIVE DOCK DODO DOER DOES DOFF DOGS DOLE DOLL DOLT DOME DONE DONS DOOM DOOR DOPE
DORM DOSE DOTE DOTS DOUR DOVE DOWN DOZE DOZY DRAB DRAG DRAM DRAW DRAY DREW DRIP DROP DRUG DRUM DUAL
DUBS DUCK DUCT DUDE DUDS DUEL DUES DUET DUKE DULL DULY DUMB DUMP DUNE DUNG DUNK DUOS DUPE DUSK DUST
DUTY DYED DYER DYES EACH EARL EARN EARS EASE EAST EASY EATS EAVE EBBS ECHO EDDY EDGE EDGY EDIT EELS
EGGS EGOS EKED EKES ELKS ELMS ELSE EMIR EMIT EMUS ENDS ENVY EONS EPIC ERAS ERGO ERRS ESPY ETCH EURO
EVEN EVER EVES EVIL EWER EWES EXAM EXIT EXPO EYED EYES FACE FACT FADE FADS FAIL FAIR FAKE FALL FAME
FANG FANS FARE FARM FAST FATE FATS FAUN FAWN FAZE FEAR FEAT FEED FEEL FEES FEET FELL FELT FEND FENS
FERN FETA FETE FEUD FIAT FIBS FIEF FIFE FIGS FILE FILL FILM FIND FINE FINS FIRE FIRM FIRS FISH FIST
FITS FIVE FIZZ FLAB FLAG FLAK FLAN FLAP FLAT FLAW FLAX FLAY FLEA FLED FLEE FLEW FLEX FLIP FLIT FLOE
FLOG FLOP FLOW FLUE FLUX FOAL FOAM FOBS FOES FOGS FOIL FOLD FOLK FOND FONT FOOD FOOL FOOT FOPS FORD
FORE FORK FORM FORT FOUL FOUR FOWL FOXY FRAY FREE FRET FROG FROM FUEL FULL FUME FUND FUNK FURL FURS
FURY FUSE FUSS FUZZ GAFF GAGS GAIN GAIT GALA GALE GALL GALS GAME GANG GAOL GAPE GAPS GARB GASH GASP
GATE GAVE GAWK GAZE GEAR GEEK GELS GEMS GENE GENT GERM GETS GIBE GIFT GIGS GILD GILL GILT GINS GIRD
GIRL GIST GIVE GLAD GLEE GLEN GLIB GLOB GLOW GLUE GLUM GLUT GNAT GNAW GNUS GOAD GOAL GOAT GOBS GODS
GOER GOES GOLD GOLF GONE GONG GOOD GOOF GOON GORE GORY GOSH GOUT GOWN GRAB GRAM GRAY GREW GREY GRID
GRIM GRIN GRIP GRIT GROG GROW GRUB GULF GULL GULP GUMS GUNK GUNS GURU GUSH GUST GUTS GUYS GYMS HACK
HAGS HAIL HAIR HAKE HALE HALF HALL HALO HALT HAMS HAND HANG HARD HARE HARK HARM HARP HART HASH HASP
HATE HATH HATS HAUL HAVE HAWK HAZE HAZY HEAD HEAL HEAP HEAR HEAT HECK HEED HEEL HEFT HEIR HELD HELL
HELM HELP HEMP HEMS HENS HERB HERD HERE HERO HERS HEWN HEWS HIDE HIGH HIKE HILL HILT HIND HINT HIPS
HIRE HISS HITS HIVE HOAX HOBO HOBS HOCK HOED HOES HOGS HOLD HOLE HOLY HOME HONE HONK HOOD HOOF HOOK
HOOP HOOT HOPE HOPS HORN HOSE HOST HOUR HOWL HUBS HUED HUES HUFF HUGE HUGS HULA HULK HULL HUMP HUMS
HUNG HUNK HUNT HURL HURT HUSH HUSK HUTS HYMN HYPE IBEX IBIS ICED ICES ICON IDEA IDES IDLE IDLY IDOL
IFFY ILLS IMAM IMPS INCH INFO INKS INKY INNS INTO IONS IOTA IRIS IRKS IRON ISLE ITCH ITEM JABS JACK
JADE JAIL JAMB JAMS JARS JAWS JAYS JAZZ JEEP JEER JERK JEST JETS JIBE JIGS JILT JINX JIVE JOBS JOGS
JOIN JOKE JOLT JOTS JOWL JOYS JUDO JUGS JUMP JUNK JURY JUST JUTE JUTS KALE KEEL KEEN KEEP KEGS KELP
KEPT KERB KEYS KICK KIDS KILL KILN KILO KILT KIND KING KINK KISS KITE KITS KIWI KNEE KNEW KNIT KNOB
KNOT KNOW LABS LACE LACK LACY LADS LADY LAGS LAID LAIN LAIR LAKE LAMB LAME LAMP LAND LANE LANK LAPS
LARD LARK LASH LASS LAST LATE LATH LAUD LAVA LAWN LAWS LAYS LAZE LAZY LEAD LEAF LEAK LEAN LEAP LEAS
LEEK LEER LEES LEFT LEGS LEND LENS LENT LESS LEST LETS LEVY LIAR LICE LICK LIDO LIDS LIED LIEN LIES
LIEU LIFE LIFT LIKE LILT LILY LIMB LIME LIMO LIMP LINE LINK LINT LION LIPS LIRA LISP LIST LIVE LOAD
LOAF LOAM LOAN LOBE LOBS LOCH LOCK LODE LOFT LOGO LOGS LOIN LOLL LONE LONG LOOK LOOM LOON LOOP LOOS
LOOT LOPE LOPS LORD LORE LOSE LOSS LOST LOTS LOUD LOUT LOVE LOWS LUCK LUGE LUGS LULL LUMP LUNG LURE
LURK LUSH LUST LUTE LYNX LYRE MACE MADE MAGE MAGI MAID MAIL MAIM MAIN MAKE MALE MALL MALT MAMA MANE
MANY MAPS MARE MARK MARS MART MASH MASK MASS MAST MATE MATH MATS MAUL MAWS MAZE MEAD MEAL MEAN MEAT
MEEK MEET MELD MELT MEME MEMO MEND MENU MEOW MERE MESA MESH MESS METE MEWS MICA MICE MILD MILE MILK
MILL MIME MIND MINE MINI MINK MINT MINX MIRE MISS MIST MITE MITT MOAN MOAT MOBS MOCK MODE MOLD MOLE
MOLT MOMS MONK MONO MOOD MOON MOOR MOOS MOOT MOPE MOPS MORE MORN MOSS MOST MOTE MOTH MOVE MOWN MOWS
MUCH MUCK MUFF MUGS MULE MULL MUMS MURK MUSE MUSH MUSK MUST MUTE MUTT MYTH NABS NAGS NAIL NAME NAPE
NAPS NAVE NAVY NAYS NEAP NEAR NEAT NECK NEED NEON NERD NEST NETS NEWS NEWT NEXT NIBS NICE NICK NIGH
NINE NIPS NITS NODE NODS NOEL NONE NOOK NOON NOPE NORM NOSE NOSY NOTE NOUN NOVA NUBS NUDE NULL NUMB
NUNS NUTS OAFS OAKS OARS OATH OATS OBEY OBOE ODDS ODES ODOR OGLE OGRE OHMS OILS OILY OINK OKAY OKRA
OMEN OMIT ONCE ONES ONLY ONTO ONUS ONYX OOPS OOZE OPAL OPEN OPTS OPUS ORAL ORBS ORCA ORCS ORES OUCH
OURS OUST OUTS OVAL OVEN OVER OWED OWES OWLS OWNS OXEN PACE PACK PACT PADS PAGE PAID PAIL PAIN PAIR
PALE PALL PALM PALS PANE PANG PANS PANT PAPA PARE PARK PARS PART PASS PAST PATE PATH PATS PAVE PAWN
PAWS PAYS PEAK PEAL PEAR PEAS PEAT PECK PEEK PEEL PEEP PEER PEGS PELT PENS PENT PEON PERK PERM PERT
PESO PEST PETS PEWS PICK PIED PIER PIES PIGS PIKE PILE PILL PINE PING PINK PINS PINT PIPE PIPS PITA
PITH PITS PITY PLAN PLAY PLEA PLED PLOD PLOP PLOT PLOW PLOY PLUG PLUM PLUS PODS POEM POET POKE POKY
POLE POLL POLO POMP POND PONY POOL POOR POPE POPS PORE PORK PORT POSE POSH POST POSY POTS POUR POUT
PRAM PRAY PREP PREY PRIM PROD PROM PROP PROS PROW PUBS PUCK PUFF PUGS PULL PULP PUMA PUMP PUNK PUNS
PUNT PUNY PUPA PUPS PURE PURL PURR PUSH PUTS PUTT PYRE QUAD QUAY QUIP QUIT QUIZ RACE RACK RACY RAFT
RAGE RAGS RAID RAIL RAIN RAKE RAMP RAMS RANG RANK RANT RAPS RAPT RARE RASH RASP RATE RATS RAVE RAYS
RAZE READ REAL REAM REAP REAR REDO REDS REED REEF REEK REEL REFS REIN RELY REND RENT REPS REST REVS
RHEA RIBS RICE RICH RIDE RIDS RIFE RIFF RIFT RIGS RILE RILL RIME RIMS RIND RING RINK RIOT RIPE RIPS
RISE RISK RITE ROAD ROAM ROAN ROAR ROBE ROBS ROCK RODE RODS ROES ROLE ROLL ROMP ROOF ROOK ROOM ROOT
ROPE ROSE ROSY ROTA ROTE ROTS ROUT ROVE ROWS RUBS RUBY RUDE RUED RUES RUFF RUGS RUIN RULE RUMP RUMS
RUNE RUNG RUNS RUNT RUSE RUSH RUSK RUST RUTS SACK SACS SAFE SAGA SAGE SAGO SAGS SAID SAIL SAKE SALE
SALT SAME SAND SANE SANG SANK SAPS SARI SASH SASS SATE SAVE SAWN SAWS SAYS SCAB SCAM SCAN SCAR SCAT
SCUD SCUM SEAL SEAM SEAR SEAS SEAT SECT SEED SEEK SEEM SEEN SEEP SEER SEES SELF SELL SEMI SEND SENT
SERE SERF SETS SEWN SEWS SHAM SHED SHIN SHIP SHOD SHOE SHOO SHOP SHOT SHOW SHUN SHUT SICK SIDE SIFT
SIGH SIGN SILK SILL SILO SILT SINE SING SINK SINS SIPS SIRE SIRS SITE SITS SIZE SKEW SKID SKIM SKIN
SKIP SKIS SKIT SLAB SLAG SLAM SLAP SLAT SLAW SLAY SLED SLEW SLID SLIM SLIP SLIT SLOB SLOE SLOG SLOP
SLOT SLOW SLUG SLUM SLUR SMOG SMUG SNAG SNAP SNIP SNIT SNOB SNOT SNOW SNUB SNUG SOAK SOAP SOAR SOBS
SOCK SODA SODS SOFA SOFT SOIL SOLD SOLE SOLO SOME SONG SONS SOON SOOT SOPS SORE SORT SOUL SOUP SOUR
SOWN SOWS SOYA SPAM SPAN SPAR SPAS SPAT SPAY SPEC SPED SPEW SPIN SPIT SPOT SPRY SPUD SPUN SPUR STAB
STAG STAR STAT STAY STEM STEP STEW STIR STOP STOW STUB STUD STUN STYE SUBS SUCH SUCK SUDS SUED SUES
SUET SUIT SULK SUMO SUMP SUMS SUNG SUNK SUNS SUPS SURE SURF SWAB SWAM SWAN SWAP SWAT SWAY SWIG SWIM
SWUM SYNC TABS TACK TACO TACT TAGS TAIL TAKE TALC TALE TALK TALL TAME TAMP TANG TANK TANS TAPE TAPS
TARE TARN TARO TARP TARS TART TASK TAUT TAXI TEAK TEAL TEAM TEAR TEAS TEAT TECH TEED TEEM TEEN TEES
TELL TEMP TEND TENS TENT TERM TERN TEST TEXT THAN THAT THAW THEE THEM THEN THEY THIN THIS THOU THUD
THUG THUS TICK TICS TIDE TIDY TIED TIER TIES TIFF TILE TILL TILT TIME TINE TING TINS TINT TINY TIPS
TIRE TOAD TOED TOES TOFU TOGA TOGS TOIL TOLD TOLL TOMB TOME TOMS TONE TONG TONS TOOK TOOL TOOT TOPS
TORE TORN TORS TORT TOSS TOTE TOTS TOUR TOUT TOWN TOWS TOYS TRAM TRAP TRAY TREE TREK TRIM TRIO TRIP
TROD TROT TRUE TSAR TUBA TUBE TUBS TUCK TUFT TUGS TUNA TUNE TURF TURN TUSK TUTS TUTU TWIG TWIN TWIT
TWOS TYPE TYPO UGLY ULNA UNDO UNIT UNTO UPON UREA URGE URNS USED USER USES VAIN VALE VAMP VANE VANS
VARY VASE VAST VATS VEAL VEER VEIL VEIN VEND VENT VERB VERY VEST VETO VETS VIAL VIBE VICE VIED VIES
VIEW VILE VINE VIOL VISA VISE VOID VOLE VOLT VOTE VOWS WADE WADS WAFT WAGE WAGS WAIF WAIL WAIT WAKE
WALK WALL WAND WANE WANT WARD WARE WARM WARN WARP WARS WART WARY WASH WASP WATT WAVE WAVY WAXY WAYS
WEAK WEAL WEAN WEAR WEBS WEDS WEED WEEK WEEP WEFT WEIR WELD WELL WELT WEND WENT WEPT WERE WEST WETS
WHAM WHAT WHEN WHET WHEY WHIM WHIP WHIR WHIT WHIZ WHOM WICK WIDE WIFE WIGS WILD WILE WILL WILT WILY
WIMP WIND WINE WING WINK WINS WIPE WIRE WIRY WISE WISH WISP WITH WITS WOES WOKE WOKS WOLF WOMB WONT
WOOD WOOF WOOL WOOS WORD WORE WORK WORM WORN WORT WOVE WOWS WRAP WREN WRIT YAKS YAMS YANK YAPS YARD
YARN YAWN YAWS YEAH YEAR YELL YELP YENS YETI YEWS YOGA YOGI YOKE YOLK YORE YOUR YOWL YULE ZANY ZAPS
ZEAL ZERO ZEST ZETA ZINC ZING ZIPS ZONE ZOOM ZOOS

ABATE ABBEY ABBOT ABETS ABHOR ABIDE ABLER ABODE ABORT ABOUT ABOVE ABUSE ABYSS ACHED ACHES ACIDS
ACORN ACRES ACRID ACTED ACTOR ACUTE ADAGE ADAPT ADDED ADDER ADEPT ADMIT ADOBE ADOPT ADORE ADORN
ADULT AEONS AFIRE AFOOT AFTER AGAIN AGATE AGENT AGILE AGING AGLOW AGONY AGREE AHEAD AIDED AIDES
AILED AIMED AIRED AISLE ALARM ALBUM ALDER ALERT ALGAE ALIAS ALIBI ALIEN ALIGN ALIKE ALIVE ALLAY
ALLEY ALLOT ALLOW ALLOY ALOES ALOFT ALONE ALONG ALOOF ALOUD ALPHA ALTAR ALTER ALTOS AMASS AMAZE
AMBER AMBLE AMEND AMISS AMONG AMPLE AMPLY AMUSE ANGEL ANGER ANGLE ANGRY ANGST ANISE ANKLE ANNEX
ANNOY ANODE ANTES ANTIC ANVIL AORTA APACE APART APHID APPLE APPLY APRON APTLY ARBOR ARDOR AREAS
ARENA ARGON ARGUE ARIAS ARISE ARMED ARMOR AROMA AROSE ARRAY ARROW ARSON ASHEN ASHES ASIDE ASKED
ASKEW ASPEN ASPIC ASSET ASTER ASTIR ATLAS ATOLL ATOMS ATONE ATTIC AUDIO AUDIT AUGER AUGUR AUNTS
AURAS AUTOS AVAIL AVERS AVERT AVOID AWAIT AWAKE AWARD AWARE AWASH AWFUL AWOKE AXIOM AXLES AZURE
BACON BADGE BADLY BAGEL BAGGY BAILS BAITS BAKED BAKER BAKES BALER BALES BALLS BALMS BALMY BALSA
BANAL BANDS BANGS BANJO BANKS BARBS BARDS BARED BARER BARES BARGE BARKS BARNS BARON BASED BASER
BASES BASIC BASIL BASIN BASIS BASTE BATCH BATED BATHE BATHS BATON BEACH BEADS BEADY BEAKS BEAMS
BEANS BEARD BEARS BEAST BEATS BEECH BEEFY BEEPS BEERS BEETS BEGAN BEGET BEGIN BEGUN BEIGE BEING
BELCH BELIE BELLS BELLY BELOW BELTS BENCH BENDS BERET BERRY BERTH BESET BIBLE BIDES BIKES BILGE
BILLS BINDS BINGE BINGO BIRCH BIRDS BIRTH BISON BITER BITES BLACK BLADE BLAME BLAND BLANK BLARE
BLAST BLAZE BLEAK BLEAT BLEED BLEEP BLEND BLESS BLIMP BLIND BLINK BLIPS BLISS BLITZ BLOAT BLOBS
BLOCK BLOGS BLOKE BLOND BLOOD BLOOM BLOTS BLOWN BLOWS BLUES BLUFF BLUNT BLURB BLURS BLURT BLUSH
BOARD BOARS BOAST BOATS BODES BOGGY BOGUS BOILS BOLTS BOMBS BONDS BONED BONES BONUS BOOKS BOOMS
BOOST BOOTH BOOTS BORED BORER BORES BORNE BOSSY BOTCH BOUGH BOUND BOUTS BOWED BOWEL BOWER BOWLS
BOXED BOXER BOXES BRACE BRAGS BRAID BRAIN BRAKE BRAND BRASH BRASS BRATS BRAVE BRAVO BRAWL BRAWN
BRAYS BREAD BREAK BREAM BREED BREWS BRIAR BRIBE BRICK BRIDE BRIEF BRIMS BRINE BRING BRINK BRINY
BRISK BROAD BROIL BROKE BROOD BROOK BROOM BROTH BROWN BROWS BRUNT BRUSH BRUTE BUCKS BUDDY BUDGE
BUGGY BUGLE BUILD BUILT BULBS BULGE BULKY BULLS BULLY BUMPS BUMPY BUNCH BUNKS BUNNY BUOYS BURLY
BURNS BURNT BURPS BURST BUSES BUSHY BUYER BYTES CABIN CABLE CACAO CACHE CACTI CADET CADRE CAFES
CAGED CAGES CAIRN CAKED CAKES CALLS CALMS CAMEL CAMEO CAMPS CANAL CANDY CANED CANES CANNY CANOE
CANON CAPER CAPES CARAT CARDS CARED CARER CARES CARET CARGO CAROL CARPS CARRY CARTS CARVE CASED
CASES CASKS CASTE CASTS CATCH CATER CAUSE CAVED CAVES CEASE CEDAR CEDES CELLO CELLS CENTS CHAFE
CHAFF CHAIN CHAIR CHALK CHAMP CHANT CHAOS CHAPS CHARD CHARM CHARS CHART CHASE CHASM CHATS CHEAP
CHEAT CHECK CHEEK CHEEP CHEER CHEFS CHESS CHEST CHEWS CHEWY CHICK CHIDE CHIEF CHILD CHILI CHILL
CHIME CHIMP CHINA CHINS CHIPS CHIRP CHIVE CHOIR CHOKE CHOMP CHOPS CHORD CHORE CHOSE CHUCK CHUMS
CHUNK CHURN CHUTE CIDER CIGAR CINCH CIRCA CITED CITES CIVIC CIVIL CLAIM CLAMP CLAMS CLANG CLANK
CLANS CLAPS CLASH CLASP CLASS CLAWS CLAYS CLEAN CLEAR CLEAT CLEFS CLEFT CLERK CLICK CLIFF CLIMB
CLIME CLING CLINK CLIPS CLOAK CLOCK CLODS CLOGS CLONE CLOSE CLOTH CLOTS CLOUD CLOUT CLOVE CLOWN
CLUBS CLUCK CLUES CLUMP CLUNG COACH COALS COAST COATS COBRA COCOA CODED CODER CODES COILS COINS
COLAS COLDS COLON COLOR COLTS COMAS COMBS COMES COMET COMIC COMMA CONCH CONES CONIC COOKS COOLS
COOPS COPED COPES COPSE CORAL CORDS CORED CORES CORKS CORNS CORNY CORPS COSTS COUCH COUGH COULD
COUNT COUPE COUPS COURT COVEN COVER COVES COVET COWED COWER CRABS CRACK CRAFT CRAGS CRAMP CRAMS
CRANE CRANK CRASH CRASS CRATE CRAVE CRAWL CRAZE CRAZY CREAK CREAM CREDO CREED CREEK CREEP CREPE
CREPT CRESS CREST CREWS CRIBS CRIED CRIER CRIES CRIME CRIMP CRISP CROAK CROCK CRONE CRONY CROOK
CROON CROPS CROSS CROWD CROWN CROWS CRUDE CRUEL CRUET CRUMB CRUSH CRUST CRYPT CUBED CUBES CUBIC
CUFFS CULTS CUMIN CURBS CURDS CURED CURES CURIO CURLS CURLY CURRY CURSE CURVE CUTER CYCLE CYNIC
DAILY DAIRY DAISY DALES DALLY DAMES DAMPS DANCE DANDY DARED DARES DARNS DARTS DATED DATES DATUM
DAUBS DAUNT DAWNS DAZED DEALS DEALT DEANS DEARS DEATH DEBIT DEBTS DEBUG DEBUT DECAL DECAY DECKS
DECOR DECOY DECRY DEEDS DEEMS DEFER DEIGN DEITY DELAY DELIS DELLS DELTA DELVE DEMON DEMOS DEMUR
DENIM DENSE DENTS DEPOT DEPTH DERBY DESKS DETER DEVIL DIALS DIARY DICED DICES DIETS DIGIT DIMES
DIMLY DINED DINER DINES DINGO DINGY DIODE DIRER DIRGE DIRTY DISCO DISCS DISKS DITCH DITTO DITTY
DIVAN DIVAS DIVED DIVER DIVES DIZZY DOCKS DODGE DODOS DOERS DOGMA DOILY DOING DOLED DOLES DOLLS
DOLTS DOMED DOMES DONOR DOORS DOSED DOSES DOTED DOTES DOTTY DOUBT DOUGH DOUSE DOVES DOWDY DOWEL
DOWNS DOWNY DOWRY DOZED DOZEN DOZES DRAFT DRAGS DRAIN DRAKE DRAMA DRAMS DRANK DRAPE DRAWL DRAWN
DRAWS DREAD DREAM DREAR DREGS DRESS DRIED DRIER DRIES DRIFT DRILL DRINK DRIPS DRIVE DROLL DRONE
DROOL DROOP DROPS DROSS DROVE DROWN DRUGS DRUID DRUMS DRUNK DRYER DRYLY DUCAL DUCAT DUCHY DUCKS
DUCTS DUELS DUETS DUKES DUMMY DUMPS DUNCE DUNES DUPED DUPES DUSKY DUSTS DUSTY DUVET DWARF DWELL
DWELT DYING EAGER EAGLE EARED EARLS EARLY EARNS EARTH EASED EASEL EASES EATEN EATER EAVES EBBED
EBONY EDGED EDGES EDICT EDIFY EDITS EERIE EGRET EIDER EIGHT EJECT EKING ELATE ELBOW ELDER ELECT
ELEGY ELFIN ELIDE ELITE ELOPE ELUDE ELVES EMAIL EMBED EMBER EMIRS EMITS EMOTE EMPTY ENACT ENDED
ENDOW ENEMY ENJOY ENNUI ENSUE ENTER ENTRY ENVOY EPICS EPOCH EQUAL EQUIP ERASE ERECT ERODE ERRED
ERROR ERUPT ESSAY ESTER ETHER ETHIC ETHOS EUROS EVADE EVENS EVENT EVERY EVICT EVILS EVOKE EWERS
EXACT EXALT EXAMS EXCEL EXERT EXILE EXIST EXITS EXPEL EXTOL EXTRA EXUDE EXULT FABLE FACED FACES
FACET FACTS FADED FADES FAILS FAINT FAIRS FAIRY FAITH FAKED FAKER FAKES FALLS FALSE FAMED FANCY
FANGS FARCE FARED FARES FARMS FASTS FATAL FATED FATES FATTY FAULT FAUNA FAUNS FAVOR FAWNS FEARS
FEAST FEATS FEEDS FEELS FEIGN FEINT FELLS FELON FEMUR FENCE FENDS FERAL FERNS FERRY FETCH FETED
FETES FETID FEUDS FEVER FEWER FIBER FIBRE FIELD FIEND FIERY FIFTH FIFTY FIGHT FILCH FILED FILES
FILLS FILLY FILMS FILTH FINAL FINCH FINDS FINED FINER FINES FIRED FIRES FIRMS FIRST FISHY FISTS
FIVES FIXED FIXER FIXES FIZZY FJORD FLAGS FLAIL FLAIR FLAKE FLAKY FLAME FLANK FLANS FLAPS FLARE
FLASH FLASK FLATS FLAWS FLEAS FLECK FLEES FLEET FLESH FLICK FLIER FLIES FLING FLINT FLIPS FLIRT
FLITS FLOAT FLOCK FLOES FLOOD FLOOR FLOPS FLORA FLOSS FLOUR FLOUT FLOWN FLOWS FLUES FLUFF FLUID
FLUKE FLUME FLUNG FLUNK FLUSH FLUTE FLYER FOALS FOAMS FOAMY FOCAL FOCUS FOGGY FOILS FOIST FOLDS
FOLIO FOLKS FOLLY FONTS FOODS FOOLS FORAY FORCE FORDS FORGE FORGO FORKS FORMS FORTE FORTH FORTS
FORTY FORUM FOULS FOUND FOUNT FOURS FOWLS FOXES FOYER FRAIL FRAME FRANC FRANK FRAUD FRAYS FREAK
FREED FREER FREES FRESH FRETS FRIAR FRIED FRIES FRILL FRISK FROCK FROGS FROND FRONT FROST FROTH
FROWN FROZE FRUIT FUDGE FUELS FUGUE FULLY FUMED FUMES FUNDS FUNGI FUNKY FUNNY FURLS FURRY FUSED
FUSES FUSSY FUZZY GABLE GAFFE GAILY GAINS GAITS GALAS GALES GAMER GAMES GAMMA GAMUT GANGS GAPED
GAPES GASES GASPS GATED GATES GAUDY GAUGE GAUNT GAUZE GAVEL GAZED GAZER GAZES GEARS GECKO GEEKS
GEESE GENES GENIE GENRE GENTS GENUS GERMS GHOST GHOUL GIANT GIDDY GIFTS GILDS GILLS GIRLS GIRTH
GIVEN GIVER GIVES GLADE GLAND GLARE GLASS GLAZE GLEAM GLEAN GLENS GLIDE GLINT GLOAT GLOBE GLOOM
GLORY GLOSS GLOVE GLOWS GLUED GLUES GNASH GNATS GNAWS GNOME GOADS GOALS GOATS GODLY GOING GOLEM
GONER GONGS GOODS GOOEY GOOFY GOOSE GORED GORES GORGE GORSE GOUGE GOURD GOWNS GRABS GRACE GRADE
GRAFT GRAIL GRAIN GRAMS GRAND GRANT GRAPE GRAPH GRASP GRASS GRATE GRAVE GRAVY GRAYS GRAZE GREAT
GREBE GREED GREEN GREET GREYS GRIDS GRIEF GRILL GRIME GRIMY GRIND GRINS GRIPE GRIPS GRIST GRITS
GROAN GROAT GROIN GROOM GROPE GROSS GROUP GROUT GROVE GROWL GROWN GROWS GRUBS GRUEL GRUFF GRUNT
GUARD GUAVA GUESS GUEST GUIDE GUILD GUILE GUILT GUISE GULCH GULFS GULLS GULLY GULPS GUMMY GURUS
GUSTO GUSTS GUSTY HABIT HAILS HAIRS HAIRY HALLS HALOS HALTS HALVE HANDS HANDY HANGS HAPPY HARDY
HARED HAREM HARES HARKS HARMS HARPS HARSH HARTS HASTE HASTY HATCH HATED HATER HATES HAULS HAUNT
HAVEN HAVOC HAWKS HAZEL HEADS HEADY HEALS HEAPS HEARD HEARS HEART HEATH HEATS HEAVE HEAVY HEDGE
HEEDS HEELS HEFTY HEIRS HEIST HELIX HELLO HELMS HELPS HENCE HERBS HERDS HERON HERTZ HEWED HIDES
HIGHS HIKED HIKER HIKES HILLS HILLY HILTS HINDS HINGE HINTS HIPPO HIRED HIRES HITCH HIVES HOARD
HOARY HOBBY HOIST HOLDS HOLED HOLES HOLLY HOMED HOMES HONED HONES HONEY HONKS HONOR HOODS HOOFS
HOOKS HOOPS HOOTS HOPED HOPES HORDE HORNS HORSE HOSED HOSES HOSTS HOTEL HOTLY HOUND HOURS HOUSE
HOVEL HOVER HOWLS HUFFS HULKS HULLS HUMAN HUMID HUMOR HUMPS HUMUS HUNCH HUNKS HUNTS HURLS HURRY
HURTS HUSKS HUSKY HUTCH HYDRA HYENA HYMNS ICIER ICILY ICING ICONS IDEAL IDEAS IDIOM IDIOT IDLED
IDLER IDLES IDOLS IDYLL IGLOO IMAGE IMBUE IMPEL IMPLY INANE INAPT INBOX INCUR INDEX INEPT INERT
INFER INGOT INKED INLAY INLET INNER INPUT INSET INTER INTRO INURE IRATE IRKED IRONS IRONY ISLES
ISLET ISSUE ITCHY ITEMS IVIES IVORY JACKS JADED JAILS JAUNT JAZZY JEANS JEEPS JEERS JELLY JERKS
JERKY JESTS JETTY JEWEL JIFFY JOINS JOINT JOIST JOKED JOKER JOKES JOLLY JOLTS JOULE JOUST JOWLS
JUDGE JUICE JUICY JUMBO JUMPS JUMPY JUROR KARMA KAYAK KEBAB KEELS KEEPS KHAKI KICKS KILLS KILNS
KILOS KILTS KINDS KINGS KINKS KIOSK KITES KITTY KIWIS KNACK KNAVE KNEAD KNEEL KNEES KNELL KNELT
KNIFE KNITS KNOBS KNOCK KNOLL KNOTS KNOWN KNOWS KOALA KRILL LABEL LABOR LACED LACES LACKS LADEN
LADLE LAGER LAIRS LAKES LAMBS LAMED LAMER LAMPS LANCE LANDS LANES LANKY LAPEL LAPSE LARCH LARGE
LARKS LARVA LASER LASSO LASTS LATCH LATER LATEX LATHE LATHS LATTE LAUDS LAUGH LAWNS LAYER LAZED
LEACH LEADS LEAFS LEAFY LEAKS LEAKY LEANS LEANT LEAPS LEAPT LEARN LEASE LEASH LEAST LEAVE LEDGE
LEECH LEEKS LEERS LEGAL LEMON LEMUR LENDS LEPER LEVEL LEVER LIARS LIBEL LICKS LIEGE LIENS LIFTS
LIGHT LIKED LIKEN LIKES LILAC LILTS LIMBO LIMBS LIMES LIMIT LIMPS LINED LINEN LINER LINES LINGO
LINKS LIONS LISPS LISTS LITER LITHE LITRE LIVED LIVEN LIVER LIVES LIVID LLAMA LOADS LOAFS LOAMY
LOANS LOATH LOBBY LOBES LOCAL LOCHS LOCKS LOCUS LODES LODGE LOFTS LOFTY LOGIC LOGOS LOINS LOLLS
LONER LONGS LOOKS LOOMS LOONS LOOPS LOOPY LOOSE LOOTS LOPED LOPES LORDS LORRY LOSER LOSES LOTUS
LOUSE LOUSY LOUTS LOVED LOVER LOVES LOWER LOWLY LOYAL LUCID LUCKY LULLS LUMPS LUMPY LUNAR LUNCH
LUNGE LUNGS LURCH LURED LURES LURID LURKS LUSTY LUTES LYING LYMPH LYRES LYRIC MACAW MACES MACHO
MACRO MADAM MADLY MAGES MAGIC MAGMA MAIDS MAILS MAIMS MAINS MAIZE MAJOR MAKER MAKES MALES MALLS
MALTS MAMBO MANES MANGE MANGO MANGY MANIA MANIC MANLY MANOR MANSE MAPLE MARCH MARES MARKS MARRY
MARSH MARTS MASKS MASON MASTS MATCH MATED MATES MATHS MATTE MAULS MAUVE MAXIM MAYBE MAYOR MAZES
MEALS MEALY MEANS MEANT MEATS MEATY MEDAL MEDIA MEDIC MEETS MELDS MELEE MELON MELTS MEMES MEMOS
MENDS MENUS MEOWS MERCY MERGE MERIT MERRY MESAS MESSY METAL METED METER METES METRE METRO MIDGE
MIDST MIGHT MILES MILKS MILKY MILLS MIMED MIMES MIMIC MINCE MINDS MINED MINER MINES MINKS MINOR
MINTS MINTY MINUS MIRED MIRES MIRTH MISER MISTS MISTY MITER MITES MITRE MITTS MIXED MIXER MIXES
MOANS MOATS MOCHA MOCKS MODAL MODEL MODEM MODES MOIST MOLAR MOLDS MOLDY MOLES MOLTS MONEY MONKS
MONTH MOODS MOODY MOONS MOORS MOOSE MOPED MOPES MORAL MORAY MOREL MORES MORPH MOSSY MOTEL MOTES
MOTHS MOTIF MOTOR MOTTO MOULD MOULT MOUND MOUNT MOURN MOUSE MOUSY MOUTH MOVED MOVER MOVES MOVIE
MOWED MOWER MUCKY MUCUS MUDDY MUGGY MULCH MULES MUMMY MUMPS MUNCH MURAL MURKY MUSED MUSES MUSHY
MUSIC MUSKY MUSTY MUTED MUTES MYRRH MYTHS NACRE NADIR NAILS NAIVE NAKED NAMED NAMES NANNY NAPES
NASAL NASTY NATAL NAVAL NAVEL NAVES NEARS NECKS NEEDS NEEDY NEIGH NERDS NERDY NERVE NESTS NEVER
NEWER NEWLY NEWTS NICER NICHE NICKS NIECE NIFTY NIGHT NINES NINJA NINTH NIPPY NOBLE NOBLY NODES
NOISE NOISY NOMAD NOOKS NOOSE NORMS NORTH NOSED NOSES NOTCH NOTED NOTES NOUNS NOVEL NUDGE NURSE
NUTTY NYLON NYMPH OAKEN OARED OASES OASIS OATEN OATHS OBESE OBEYS OBOES OCCUR OCEAN OCHER OCHRE
OCTET ODDER ODDLY ODORS ODOUR OFFAL OFFER OFTEN OGLED OGLES OGRES OILED OINKS OLDEN OLDER OLIVE
OMEGA OMENS OMITS ONION ONSET OOZED OOZES OPALS OPENS OPERA OPINE OPIUM OPTED OPTIC ORATE ORBIT
ORCAS ORDER ORGAN OTHER OTTER OUGHT OUNCE OUSTS OUTDO OUTER OVALS OVARY OVENS OVERS OVERT OWING
OWLET OWNED OWNER OXIDE OZONE PACED PACER PACES PACKS PACTS PADDY PADRE PAEAN PAGAN PAGED PAGER
PAGES PAILS PAINS PAINT PAIRS PALED PALER PALES PALMS PANDA PANEL PANES PANGS PANIC PANSY PANTS
PAPAL PAPER PARED PARES PARKA PARKS PARRY PARSE PARTS PARTY PASTA PASTE PASTS PASTY PATCH PATES
PATHS PATIO PATTY PAUSE PAVED PAVES PAWED PAWNS PAYEE PAYER PEACE PEACH PEAKS PEALS PEARL PEARS
PEATY PECAN PECKS PEDAL PEEKS PEELS PEEPS PEERS PELTS PENAL PENCE PENNE PENNY PEONS PEONY PERCH
PERIL PERKS PERKY PERMS PESKY PESOS PESTO PESTS PETAL PETER PETTY PHASE PHIAL PHONE PHONY PHOTO
PIANO PICKS PICKY PIECE PIERS PIETY PIGGY PIKES PILED PILES PILLS PILOT PINCH PINED PINES PINGS
PINKS PINKY PINTO PINTS PIOUS PIPED PIPER PIPES PIQUE PISTE PITAS PITCH PITHY PIVOT PIXEL PIXIE
PIZZA PLACE PLAID PLAIN PLAIT PLANE PLANK PLANS PLANT PLATE PLAYS PLAZA PLEAD PLEAS PLEAT PLIED
PLIES PLODS PLOPS PLOTS PLOWS PLOYS PLUCK PLUGS PLUMB PLUME PLUMP PLUMS PLUSH POACH POEMS POETS
POINT POISE POKED POKER POKES POLAR POLED POLES POLIO POLKA POLLS POLYP PONDS POOCH POOLS POPES
POPPY PORCH PORED PORES PORTS POSED POSER POSES POSIT POSSE POSTS POTTY POUCH POUND POURS POUTS
POWER PRAMS PRANK PRATE PRAWN PRAYS PREEN PRESS PREYS PRICE PRICK PRIDE PRIED PRIES PRIME PRIMP
PRINT PRIOR PRISE PRISM PRIVY PRIZE PROBE PRODS PROMS PRONE PRONG PROOF PROPS PROSE PROUD PROVE
PROWL PROWS PROXY PRUDE PRUNE PSALM PUCKS PUFFS PUFFY PULLS PULPS PULSE PUMAS PUMPS PUNCH PUNKS
PUNTS PUPAE PUPIL PUPPY PUREE PURER PURGE PURRS PURSE PUSHY PUTTS PUTTY PYLON PYRES QUACK QUAIL
QUAKE QUALM QUARK QUART QUASH QUAYS QUEEN QUELL QUERY QUEST QUEUE QUICK QUIET QUILL QUILT QUIPS
QUIRK QUITE QUITS QUOTA QUOTE RABBI RABID RACED RACER RACES RACKS RADAR RADII RADIO RADON RAFTS
RAGED RAGES RAIDS RAILS RAINS RAINY RAISE RAKED RAKES RALLY RAMPS RANCH RANGE RANGY RANKS RANTS
RAPID RARER RASPS RASPY RATED RATES RATIO RATTY RAVED RAVEL RAVEN RAVES RAYON RAZED RAZOR REACH
REACT READS READY REALM REAMS REAPS REARM REARS REBEL REBUS REBUT RECAP RECUR REDID REEDS REEDY
REEFS REEKS REELS REFER REFIT REGAL REIGN REINS RELAX RELAY RELIC RELIT REMIT REMIX RENAL RENDS
RENEW RENTS REPAY REPEL REPLY RERAN RERUN RESET RESIN RESTS RETCH RETIE RETRO RETRY REUSE REVEL
REVUE RHEAS RHINO RHYME RIDER RIDES RIDGE RIFLE RIFTS RIGHT RIGID RIGOR RILED RILES RILLS RINDS
RINGS RINKS RINSE RIOTS RIPEN RIPER RISEN RISER RISES RISKS RISKY RITES RIVAL RIVEN RIVER RIVET
ROACH ROADS ROAMS ROANS ROARS ROAST ROBED ROBES ROBIN ROBOT ROCKS ROCKY RODEO ROGUE ROLES ROLLS
ROMPS ROOFS ROOKS ROOMS ROOMY ROOST ROOTS ROPED ROPES ROSES ROSIN ROTAS ROTOR ROUGE ROUGH ROUND
ROUSE ROUTE ROUTS ROVED ROVER ROVES ROWAN ROWDY ROWED ROWER ROYAL RUDDY RUDER RUGBY RUING RUINS
RULED RULER RULES RUMBA RUMMY RUMOR RUMPS RUNES RUNGS RUNNY RUNTS RUPEE RURAL RUSES RUSKS RUSTS
RUSTY SABER SABLE SABRE SACKS SADLY SAFER SAFES SAGAS SAGER SAGES SAILS SAINT SAKES SALAD SALES
SALLY SALON SALSA SALTS SALTY SALVE SALVO SAMBA SANDS SANDY SANER SAPPY SARIS SASSY SATED SATES
SATIN SATYR SAUCE SAUCY SAUNA SAUTE SAVED SAVER SAVES SAVOR SAVVY SAWED SCABS SCALD SCALE SCALP
SCALY SCAMP SCAMS SCANS SCANT SCARE SCARF SCARP SCARS SCARY SCENE SCENT SCION SCOFF SCOLD SCONE
SCOOP SCOOT SCOPE SCORE SCORN SCOUR SCOUT SCOWL SCRAM SCRAP SCREE SCREW SCRUB SCRUM SCUBA SCUFF
SEALS SEAMS SEAMY SEARS SEATS SECTS SEDAN SEDGE SEEDS SEEDY SEEKS SEEMS SEEPS SEERS SEIZE SELLS
SENDS SENSE SEPAL SEPIA SERFS SERGE SERIF SERUM SERVE SETUP SEVEN SEVER SEWED SEWER SHACK SHADE
SHADY SHAFT SHAKE SHAKY SHALE SHALL SHAME SHAMS SHANK SHAPE SHARD SHARE SHARK SHARP SHAVE SHAWL
SHEAF SHEAR SHEDS SHEEN SHEEP SHEER SHEET SHELF SHELL SHIED SHIES SHIFT SHINE SHINS SHINY SHIPS
SHIRE SHIRK SHIRT SHOAL SHOCK SHOES SHONE SHOOK SHOOT SHOPS SHORE SHORN SHORT SHOTS SHOUT SHOVE
SHOWN SHOWS SHOWY SHRED SHREW SHRUB SHRUG SHUNS SHUNT SHUSH SHUTS SHYLY SIDED SIDES SIDLE SIEGE
SIEVE SIFTS SIGHS SIGHT SIGMA SIGNS SILKS SILKY SILLS SILLY SILOS SILTS SINCE SINEW SINGE SINGS
SINKS SINUS SIRED SIREN SIRES SISAL SITAR SITED SITES SIXES SIXTH SIXTY SIZED SIZES SKATE SKEIN
SKEWS SKIDS SKIED SKIER SKIES SKIFF SKILL SKIMP SKIMS SKINS SKIPS SKIRT SKITS SKULK SKULL SKUNK
SLABS SLACK SLAIN SLAKE SLAMS SLANG SLANT SLAPS SLASH SLATE SLATS SLAVE SLAYS SLEDS SLEEK SLEEP
SLEET SLEPT SLICE SLICK SLIDE SLIER SLIME SLIMS SLIMY SLING SLINK SLIPS SLITS SLOES SLOGS SLOOP
SLOPE SLOPS SLOSH SLOTH SLOTS SLOWS SLUGS SLUMP SLUMS SLUNG SLUNK SLURP SLURS SLUSH SLYLY SMACK
SMALL SMART SMASH SMEAR SMELL SMELT SMILE SMIRK SMITE SMITH SMOCK SMOKE SMOKY SMOTE SNACK SNAGS
SNAIL SNAKE SNAKY SNAPS SNARE SNARL SNEAK SNEER SNIDE SNIFF SNIPE SNIPS SNOBS SNOOP SNORE SNORT
SNOUT SNOWS SNOWY SNUBS SNUCK SNUFF SOAKS SOAPS SOAPY SOARS SOBER SOCKS SODAS SOFAS SOGGY SOILS
SOLAR SOLED SOLES SOLID SOLOS SOLVE SONAR SONGS SONIC SOOTY SOPPY SORER SORES SORRY SORTS SOULS
SOUND SOUPS SOUPY SOURS SOUTH SOWED SOWER SPACE SPADE SPANK SPANS SPARE SPARK SPARS SPASM SPATE
SPATS SPAWN SPEAK SPEAR SPECK SPECS SPEED SPELL SPELT SPEND SPENT SPEWS SPICE SPICY SPIED SPIEL
SPIES SPIKE SPIKY SPILL SPILT SPINE SPINS SPINY SPIRE SPITE SPITS SPLAT SPLAY SPLIT SPOIL SPOKE
SPOOF SPOOK SPOOL SPOON SPOOR SPORE SPORT SPOTS SPOUT SPRAT SPRAY SPREE SPRIG SPUDS SPURN SPURS
SPURT SQUAD SQUAT SQUID STABS STACK STAFF STAGE STAGS STAID STAIN STAIR STAKE STALE STALK STALL
STAMP STAND STANK STARE STARK STARS START STASH STATE STATS STAVE STAYS STEAD STEAK STEAL STEAM
STEED STEEL STEEP STEER STEIN STEMS STENO STEPS STERN STEWS STICK STIES STIFF STILE STILL STILT
STING STINK STINT STIRS STOAT STOCK STOIC STOKE STOLE STOMP STONE STONY STOOD STOOL STOOP STOPS
STORE STORK STORM STORY STOUT STOVE STOWS STRAP STRAW STRAY STREP STREW STRIP STROP STRUM STRUT
STUBS STUCK STUDS STUDY STUFF STUMP STUNG STUNK STUNS STUNT STYLE SUAVE SUCKS SUDSY SUEDE SUGAR
SUING SUITE SUITS SULKS SULKY SULLY SUNNY SUPER SURER SURFS SURGE SURLY SUSHI SWABS SWAMP SWANS
SWAPS SWARD SWARM SWATH SWATS SWAYS SWEAR SWEAT SWEDE SWEEP SWEET SWELL SWEPT SWIFT SWIGS SWILL
SWIMS SWINE SWING SWIPE SWIRL SWISH SWOON SWOOP SWORD SWORE SWORN SWUNG SYNOD SYRUP TABBY TABLE
TABOO TACIT TACKS TACKY TACOS TAILS TAINT TAKEN TAKER TAKES TALES TALKS TALLY TALON TAMED TAMER
TAMES TAMPS TANGO TANGS TANGY TANKS TAPED TAPER TAPES TAPIR TARDY TARES TARNS TAROT TARPS TARRY
TARTS TASKS TASTE TASTY TATTY TAUNT TAUPE TAWNY TAXED TAXES TAXIS TEACH TEALS TEAMS TEARS TEARY
TEASE TEATS TEDDY TEEMS TEENS TEENY TEETH TELLS TEMPO TEMPS TEMPT TENDS TENET TENON TENOR TENSE
TENTH TENTS TEPEE TEPID TERMS TERNS TERSE TESTS TESTY TEXTS THANE THANK THAWS THEFT THEIR THEME
THERE THERM THESE THETA THICK THIEF THIGH THINE THING THINK THINS THIRD THONG THORN THOSE THREE
THREW THROB THROW THRUM THUDS THUGS THUMB THUMP THYME TIARA TIBIA TICKS TIDAL TIDED TIDES TIERS
TIGER TIGHT TILDE TILED TILER TILES TILLS TILTS TIMED TIMER TIMES TIMID TINES TINGE TINNY TINTS
TIPSY TIRED TIRES TITAN TITHE TITLE TOADS TOADY TOAST TODAY TOGAS TOILS TOKEN TOLLS TOMBS TOMES
TONAL TONED TONER TONES TONGS TONIC TONNE TOOLS TOOTH TOOTS TOPAZ TOPIC TORCH TORSO TORTE TORTS
TORUS TOTAL TOTED TOTEM TOTES TOUCH TOUGH TOURS TOUTS TOWED TOWEL TOWER TOWNS TOXIC TOXIN TOYED
TRACE TRACK TRACT TRADE TRAIL TRAIN TRAIT TRAMP TRAMS TRAPS TRASH TRAWL TRAYS TREAD TREAT TREED
TREES TREKS TREND TRESS TRIAD TRIAL TRIBE TRICE TRICK TRIED TRIER TRIES TRIKE TRILL TRIMS TRIOS
TRIPE TRIPS TRITE TROLL TROOP TROPE TROTH TROTS TROUT TROVE TRUCE TRUCK TRUER TRULY TRUMP TRUNK
TRUSS TRUST TRUTH TRYST TSARS TUBAS TUBBY TUBER TUBES TUCKS TUFTS TULIP TULLE TUMMY TUMOR TUNAS
TUNED TUNER TUNES TUNIC TURBO TURFS TURNS TUSKS TUTOR TUTUS TWAIN TWANG TWEAK TWEED TWEET TWICE
TWIGS TWINE TWINS TWIRL TWIST TWITS TYING TYPED TYPES TYPOS TYRES UDDER ULCER ULNAS ULTRA UMBER
UNARM UNCLE UNCUT UNDER UNDID UNDUE UNFED UNFIT UNIFY UNION UNITE UNITS UNITY UNLIT UNMET UNSET
UNTIE UNTIL UNWED UNZIP UPEND UPPER UPSET URBAN URGED URGES USAGE USERS USHER USING USUAL USURP
UTTER VAGUE VALES VALET VALID VALOR VALUE VALVE VANES VAPID VAPOR VASES VAULT VAUNT VEERS VEGAN
VEILS VEINS VENDS VENOM VENTS VENUE VERBS VERGE VERSE VERSO VERVE VESTS VETCH VEXED VEXES VIALS
VIBES VICAR VICES VIDEO VIEWS VIGIL VIGOR VILER VILLA VINES VINYL VIOLA VIOLS VIPER VIRAL VIRUS
VISAS VISIT VISOR VISTA VITAL VIVID VIXEN VOCAL VODKA VOGUE VOICE VOIDS VOLES VOLTS VOMIT VOTED
VOTER VOTES VOUCH VOWED VOWEL VYING WACKY WADED WADER WADES WAFER WAFTS WAGED WAGER WAGES WAGON
WAIFS WAILS WAIST WAITS WAIVE WAKED WAKEN WAKES WALKS WALLS WALTZ WANDS WANED WANES WANTS WARDS
WARES WARMS WARNS WARPS WARTS WARTY WASPS WASTE WATCH WATER WATTS WAVED WAVER WAVES WAXED WAXEN
WAXES WEANS WEARS WEARY WEAVE WEDGE WEEDS WEEDY WEEKS WEEPS WEEPY WEIGH WEIRD WEIRS WELDS WELLS
WELTS WENDS WHACK WHALE WHARF WHEAT WHEEL WHELK WHELP WHERE WHETS WHICH WHIFF WHILE WHIMS WHINE
WHINY WHIPS WHIRL WHIRS WHISK WHIST WHITE WHOLE WHOOP WHORL WHOSE WICKS WIDEN WIDER WIDOW WIDTH
WIELD WILDS WILES WILLS WILTS WIMPS WINCE WINCH WINDS WINDY WINED WINES WINGS WINKS WIPED WIPER
WIPES WIRED WIRES WISER WISPS WISPY WITCH WITTY WIVES WOKEN WOMAN WOMBS WOMEN WONKY WOODS WOODY
WOOED WOOLS WOOZY WORDS WORDY WORKS WORLD WORMS WORMY WORRY WORSE WORST WORTH WOULD WOUND WOVEN
WOWED WRACK WRAPS WRATH WREAK WRECK WRENS WREST WRING WRIST WRITE WRITS WRONG WROTE WRUNG WRYLY
YACHT YANKS YARDS YARNS YAWNS YEARN YEARS YEAST YELLS YELPS YETIS YIELD YODEL YOKED YOKEL YOKES
YOLKS YOUNG YOURS YOUTH YOWLS YUCCA YUMMY ZEBRA ZEROS ZESTY ZIPPY ZONAL ZONED ZONES ZOOMS
