ACE ACT ADD ADO AFT AGE AGO AHA AID AIL AIM AIR ALE ALL ALP AMP AND ANT ANY APE APP APT ARC ARE ARK
ARM ART ASH ASK ASP ATE AUK AWE AWL AXE BAD BAG BAN BAR BAT BAY BED BEE BEG BET BIB BID BIG BIN BIT
BOA BOB BOG BOO BOP BOT BOW BOX BOY BRA BUD BUG BUM BUN BUS BUT BUY BYE CAB CAD CAM CAN CAP CAR CAT
CAW COB COD COG CON COO COP COT COW COY CRY CUB CUD CUE CUP CUR CUT DAB DAD DAM DAY DEN DEW DID DIE
DIG DIM DIN DIP DOE DOG DON DOT DRY DUB DUD DUE DUG DUO DYE EAR EAT EBB EEL EGG EGO EKE ELF ELK ELM
EMU END EON ERA ERR EVE EWE EYE FAD FAN FAT FAX FED FEE FEN FEW FEZ FIB FIG FIN FIR FIT FIX FLU FLY
FOB FOE FOG FOP FOR FOX FRY FUN FUR GAG GAL GAP GAS GEL GEM GET GIG GIN GNU GOD GOT GUM GUN GUT GUY
GYM HAD HAG HAM HAS HAT HAY HEM HEN HER HEW HEX HEY HID HIM HIP HIS HIT HOE HOG HOP HOT HOW HUB HUE
HUG HUM HUT ICE ICY ILK ILL IMP INK INN ION IRE IRK ITS IVY JAB JAM JAR JAW JAY JET JIB JIG JOB JOG
JOT JOY JUG JUT KEG KEY KID KIN KIT KOI LAB LAD LAG LAP LAW LAX LAY LEA LED LEG LET LID LIE LIP LIT
LOB LOG LOO LOP LOT LOW LUG LYE MAD MAN MAP MAR MAT MAW MAX MAY MEN MET MID MIX MOB MOD MOM MOO MOP
MOW MUD MUG MUM NAB NAG NAP NAY NET NEW NIB NIL NIP NIT NOD NOR NOT NOW NUN NUT OAF OAK OAR OAT ODD
ODE OFF OFT OHM OIL OLD ONE OPT ORB ORC ORE OUR OUT OVA OWE OWL OWN PAD PAL PAN PAR PAT PAW PAY PEA
PEG PEN PEP PER PET PEW PIE PIG PIN PIP PIT PLY POD POP POT POX PRO PRY PUB PUG PUN PUP PUT RAG RAM
RAN RAP RAT RAW RAY RED REF REP REV RIB RID RIG RIM RIP ROB ROD ROE ROT ROW RUB RUE RUG RUM RUN RUT
RYE SAC SAD SAG SAP SAT SAW SAX SAY SEA SEE SET SEW SHE SHY SIN SIP SIR SIT SIX SKI SKY SLY SOB SOD
SON SOP SOW SOY SPA SPY STY SUB SUE SUM SUN SUP TAB TAD TAG TAN TAP TAR TAX TEA TEE TEN THE THY TIC
TIE TIN TIP TOE TOG TON TOO TOP TOT TOW TOY TRY TUB TUG TUX TWO URN USE VAN VAT VET VEX VIA VIE VIM
VOW WAD WAG WAN WAR WAS WAX WAY WEB WED WEE WET WHO WHY WIG WIN WIT WOE WOK WON WOO WOW WRY YAK YAM
YAP YAW YEN YES YET YEW YIP YOU ZAP ZEN ZIP ZOO

ABET ABLE ABLY ACED ACES ACHE ACHY ACID ACME ACNE ACRE ACTS ADDS AFAR AGED AGES AGOG AHEM AHOY AIDE
AIDS AILS AIMS AIRS AIRY AJAR AKIN ALAS ALES ALLY ALMS ALOE ALPS ALSO ALTO AMEN AMID AMOK AMPS ANEW
ANON ANTE ANTI ANTS APED APES APEX APPS ARCH ARCS AREA ARIA ARID ARKS ARMS ARMY ARTS ASHY ASKS ASPS
ATOM ATOP AUKS AUNT AURA AUTO AVID AVOW AWAY AWED AWES AWLS AWRY AXED AXES AXIS AXLE BABE BABY BACK
BADE BAGS BAIL BAIT BAKE BALD BALE BALK BALL BALM BAND BANE BANG BANK BANS BARB BARD BARE BARK BARN
BARS BASE BASH BASK BASS BATH BATS BAWL BAYS BEAD BEAK BEAM BEAN BEAR BEAT BEDS BEEF BEEN BEEP BEER
BEES BEET BEGS BELL BELT BEND BENT BEST BETS BEVY BIAS BIBS BIDS BIKE BILE BILL BIND BINS BIRD BITE
BITS BLAB BLAH BLED BLEW BLIP BLOB BLOC BLOG BLOT BLOW BLUE BLUR BOAR BOAS BOAT BOBS BODE BODY BOGS
BOIL BOLD BOLT BOMB BOND BONE BONY BOOK BOOM BOON BOOR BOOS BOOT BOPS BORE BORN BOSS BOTH BOTS BOUT
BOWL BOWS BOXY BOYS BRAG BRAN BRAS BRAT BRAY BRED BREW BRIM BROW BUCK BUDS BUFF BUGS BULB BULK BULL
BUMP BUMS BUNK BUNS BUNT BUOY BURN BURP BURR BURY BUSH BUST BUSY BUTT BUYS BUZZ BYES BYTE CABS CADS
CAFE CAGE CAKE CALF CALL CALM CAME CAMP CAMS CANE CANS CAPE CAPS CARD CARE CARP CARS CART CASE CASH
CASK CAST CATS CAVE CAWS CEDE CELL CENT CHAP CHAR CHAT CHEF CHEW CHIC CHIN CHIP CHOP CHUG CHUM CITE
CITY CLAD CLAM CLAN CLAP CLAW CLAY CLEF CLIP CLOD CLOG CLOT CLOY CLUB CLUE COAL COAT COAX COBS CODE
CODS COGS COIL COIN COLA COLD COLT COMA COMB COME CONE CONS COOK COOL COOP COOS COOT COPE COPS COPY
CORD CORE CORK CORN COST COSY COTS COUP COVE COWL COWS COZY CRAB CRAG CRAM CREW CRIB CROP CROW CRUX
CUBE CUBS CUDS CUED CUES CUFF CULL CULT CUPS CURB CURD CURE CURL CURS CUSP CUTE CUTS CYAN CYST CZAR
DABS DADS DAFT DAIS DALE DAME DAMP DAMS DANK DARE DARK DARN DART DASH DATA DATE DAUB DAWN DAYS DAZE
DEAD DEAF DEAL DEAN DEAR DEBT DECK DEED DEEM DEEP DEER DEFT DEFY DELI DELL DEMO DENS DENT DENY DESK
DEWY DIAL DICE DIED DIES DIET DIGS DIKE DILL DIME DIMS DINE DING DINS DIPS DIRE DIRT DISC DISH DISK
DIVA DIVE DOCK DODO DOES DOGS DOLE DOLL DOLT DOME DONE DONS DOOM DOOR DOPE DORM DOSE DOTE DOTS DOUR
DOVE DOWN DOZE DOZY DRAB DRAG DRAM DRAW DREW DRIP DROP DRUG DRUM DUAL DUBS DUCK DUCT DUDE DUDS DUEL
DUES DUET DUKE DULL DULY DUMB DUMP DUNE DUNG DUNK DUOS DUPE DUSK DUST DUTY DYED DYES EACH EARL EARN
EARS EASE EAST EASY EATS EBBS ECHO EDDY EDGE EDGY EDIT EELS EGGS EGOS EKED EKES ELKS ELMS ELSE EMIR
EMIT EMUS ENDS ENVY EONS EPIC ERAS ERGO ERRS ESPY ETCH EURO EVEN EVER EVES EVIL EWER EWES EXAM EXIT
EYED EYES FACE FACT FADE FADS FAIL FAIR FAKE FALL FAME FANG FANS FARE FARM FAST FATE FATS FAUN FAWN
FAZE FEAR FEAT FEED FEEL FEES FEET FELL FELT FEND FENS FERN FETE FEUD FIBS FIGS FILE FILL FILM FIND
FINE FINS FIRE FIRM FIRS FISH FIST FITS FIVE FIZZ FLAB FLAG FLAK FLAN FLAP FLAT FLAW FLAX FLAY FLEA
FLED FLEE FLEW FLEX FLIP FLIT FLOE FLOG FLOP FLOW FLUE FLUX FOAL FOAM FOBS FOCI FOES FOGS FOIL FOLD
FOLK FOND FONT FOOD FOOL FOOT FOPS FORD FORE FORK FORM FORT FOUL FOUR FOWL FOXY FRAY FREE FRET FROG
FROM FUEL FULL FUME FUND FUNK FURL FURS FURY FUSE FUSS FUZZ GAGA GAGS GAIN GAIT GALA GALE GALL GALS
GAME GANG GAPE GAPS GARB GASH GASP GATE GAVE GAWK GAZE GEAR GELS GEMS GENE GERM GETS GIFT GIGS GILD
GILL GILT GINS GIRD GIRL GIST GIVE GLAD GLEE GLEN GLIB GLOW GLUE GLUM GLUT GNAT GNAW GNUS GOAD GOAL
GOAT GODS GOES GOLD GOLF GONE GONG GOOD GOOF GOON GORE GORY GOSH GOUT GOWN GRAB GRAM GRAY GREW GREY
GRID GRIM GRIN GRIP GRIT GROW GRUB GULF GULL GULP GUMS GUNK GUNS GURU GUSH GUST GUTS GUYS GYMS HACK
HAGS HAIL HAIR HALE HALF HALL HALO HALT HAMS HAND HANG HARD HARE HARK HARM HARP HASH HATE HATS HAUL
HAVE HAWK HAZE HAZY HEAD HEAL HEAP HEAR HEAT HEED HEEL HEFT HEIR HELD HELL HELM HELP HEMS HENS HERB
HERD HERE HERO HERS HEWN HEWS HIDE HIGH HIKE HILL HILT HIND HINT HIPS HIRE HISS HITS HIVE HOAX HOED
HOES HOGS HOLD HOLE HOLY HOME HONE HONK HOOD HOOF HOOK HOOP HOOT HOPE HOPS HORN HOSE HOST HOUR HOWL
HUBS HUED HUES HUFF HUGE HUGS HULK HULL HUMP HUMS HUNG HUNK HUNT HURL HURT HUSH HUSK HUTS HYMN HYPE
IBEX IBIS ICED ICES ICKY ICON IDEA IDLE IDLY IDOL IFFY ILLS IMPS INCH INFO INKS INKY INNS INTO IONS
IOTA IRIS IRKS IRON ISLE ITCH ITEM JABS JACK JADE JAIL JAMB JAMS JARS JAWS JAYS JAZZ JEAN JEEP JEER
JERK JEST JETS JIBE JIBS JIGS JILT JINX JIVE JOBS JOGS JOIN JOKE JOLT JOTS JOWL JOYS JUDO JUGS JUMP
JUNK JURY JUST JUTE JUTS KALE KEEL KEEN KEEP KEGS KELP KEPT KEYS KICK KIDS KILL KILN KILO KILT KIND
KING KINK KISS KITE KITS KIWI KNEE KNEW KNIT KNOB KNOT KNOW LABS LACE LACK LACY LADS LADY LAGS LAID
LAIN LAIR LAKE LAMB LAME LAMP LAND LANE LANK LAPS LARD LARK LASH LASS LAST LATE LAUD LAVA LAWN LAWS
LAYS LAZE LAZY LEAD LEAF LEAK LEAN LEAP LEAS LEEK LEER LEFT LEGS LEND LENS LENT LESS LEST LETS LEVY
LIAR LICE LICK LIDS LIED LIEN LIES LIEU LIFE LIFT LIKE LILT LILY LIMB LIME LIMO LIMP LINE LINK LINT
LION LIPS LISP LIST LIVE LOAD LOAF LOAM LOAN LOBE LOBS LOCH LOCK LOCO LODE LOFT LOGO LOGS LOIN LOLL
LONE LONG LOOK LOOM LOON LOOP LOOS LOOT LOPE LOPS LORD LORE LOSE LOSS LOST LOTS LOUD LOUT LOVE LOWS
LUCK LUGS LULL LUMP LUNG LURE LURK LUSH LUST LUTE LYNX LYRE MACE MADE MAGI MAID MAIL MAIM MAIN MAKE
MALE MALL MALT MANE MANY MAPS MARE MARK MARS MART MASH MASK MASS MAST MATE MATH MATS MAUL MAWS MAZE
MEAD MEAL MEAN MEAT MEEK MEET MELD MELT MEME MEMO MEND MENU MEOW MERE MESA MESH MESS METE MICA MICE
MILD MILE MILK MILL MIME MIND MINE MINI MINK MINT MIRE MISS MIST MITE MITT MOAN MOAT MOBS MOCK MODE
MODS MOLD MOLE MOLT MOMS MONK MOOD MOON MOOR MOOS MOOT MOPE MOPS MORE MOSS MOST MOTE MOTH MOVE MOWS
MUCH MUCK MUFF MUGS MULE MULL MUMS MURK MUSE MUSH MUSK MUST MUTE MUTT MYTH NABS NAGS NAIL NAME NAPE
NAPS NAVE NAVY NEAR NEAT NECK NEED NEON NERD NEST NETS NEWS NEWT NEXT NIBS NICE NICK NIGH NINE NIPS
NITS NODE NODS NONE NOOK NOON NOPE NORM NOSE NOSY NOTE NOUN NOVA NUDE NUKE NULL NUMB NUNS NUTS OAFS
OAKS OARS OATH OATS OBEY OBOE ODDS ODES ODOR OGLE OGRE OHMS OILS OILY OINK OKAY OKRA OMEN OMIT ONCE
ONES ONLY ONTO ONUS ONYX OOPS OOZE OPAL OPEN OPTS OPUS ORAL ORBS ORCA ORCS ORES ORYX OUCH OURS OUST
OUTS OVAL OVEN OVER OWED OWES OWLS OWNS OXEN PACE PACK PACT PADS PAGE PAID PAIL PAIN PAIR PALE PALL
PALM PALS PANE PANG PANS PANT PAPA PARE PARK PARS PART PASS PAST PATE PATH PATS PAVE PAWN PAWS PAYS
PEAK PEAL PEAR PEAS PEAT PECK PEEK PEEL PEEP PEER PEGS PELT PENS PENT PERK PERM PERT PESO PEST PETS
PEWS PHEW PICK PIED PIER PIES PIGS PIKE PILE PILL PINE PING PINK PINS PINT PIPE PIPS PITA PITH PITS
PITY PLAN PLAY PLEA PLOD PLOP PLOT PLOW PLOY PLUG PLUM PLUS PODS POEM POET POKE POLE POLL POLO POMP
POND PONY POOL POOR POPE POPS PORE PORK PORT POSE POSH POST POSY POTS POUR POUT PRAM PRAY PREP PREY
PRIM PROD PROM PROP PROS PROW PUBS PUCK PUFF PUGS PULL PULP PUMA PUMP PUNK PUNS PUNT PUNY PUPA PUPS
PURE PURR PUSH PUTS PUTT PYRE QUAD QUAY QUIP QUIT QUIZ RACE RACK RACY RAFT RAGE RAGS RAID RAIL RAIN
RAKE RAMP RAMS RANG RANK RANT RAPS RAPT RARE RASH RASP RATE RATS RAVE RAYS RAZE READ REAL REAM REAP
REAR REDO REDS REED REEF REEK REEL REFS REIN RELY REND RENT REPS REST REVS RIBS RICE RICH RIDE RIDS
RIFE RIFF RIFT RIGS RILE RILL RIME RIMS RIND RING RINK RIOT RIPE RIPS RISE RISK RITE ROAD ROAM ROAR
ROBE ROBS ROCK RODE RODS ROES ROLE ROLL ROMP ROOF ROOK ROOM ROOT ROPE ROSE ROSY ROTA ROTE ROTS ROUT
ROVE ROWS RUBS RUBY RUDE RUED RUES RUGS RUIN RULE RUMP RUMS RUNE RUNG RUNS RUNT RUSE RUSH RUST RUTS
RYES SACK SACS SAFE SAGA SAGE SAGS SAID SAIL SAKE SALE SALT SAME SAND SANE SANG SANK SAPS SARI SASH
SASS SATE SAVE SAWN SAWS SAYS SCAB SCAM SCAN SCAR SCUM SEAL SEAM SEAR SEAS SEAT SECT SEED SEEK SEEM
SEEN SEEP SEER SEES SELF SELL SEMI SEND SENT SERF SETS SEWN SEWS SHAM SHED SHIM SHIN SHIP SHOD SHOE
SHOO SHOP SHOT SHOW SHUN SHUT SICK SIDE SIFT SIGH SIGN SILK SILL SILO SILT SINE SING SINK SINS SIPS
SIRE SIRS SITE SITS SIZE SKEW SKID SKIM SKIN SKIP SKIS SKIT SLAB SLAM SLAP SLAT SLAW SLAY SLED SLEW
SLID SLIM SLIP SLIT SLOB SLOE SLOG SLOP SLOT SLOW SLUG SLUM SLUR SMOG SMUG SNAG SNAP SNIP SNOB SNOW
SNUB SNUG SOAK SOAP SOAR SOBS SOCK SODA SODS SOFA SOFT SOIL SOLD SOLE SOLO SOME SONG SONS SOON SOOT
SOPS SORE SORT SOUL SOUP SOUR SOWN SOWS SPAN SPAR SPAS SPAT SPEC SPED SPEW SPIN SPIT SPOT SPRY SPUD
SPUN SPUR STAB STAG STAR STAT STAY STEM STEP STEW STIR STOP STOW STUB STUD STUN SUBS SUCH SUCK SUDS
SUED SUES SUIT SULK SUMO SUMP SUMS SUNG SUNK SUNS SUPS SURE SURF SWAB SWAM SWAN SWAP SWAT SWAY SWIG
SWIM SWUM TABS TACK TACO TACT TAGS TAIL TAKE TALC TALE TALK TALL TAME TAMP TANG TANK TANS TAPE TAPS
TARN TARP TARS TART TASK TAUT TAXI TEAL TEAM TEAR TEAS TECH TEED TEEM TEEN TEES TELL TEND TENS TENT
TERM TERN TEST TEXT THAN THAT THAW THEE THEM THEN THEY THIN THIS THOU THUD THUG THUS TICK TICS TIDE
TIDY TIED TIER TIES TIFF TILE TILL TILT TIME TINE TINS TINT TINY TIPS TIRE TOAD TOED TOES TOFU TOGA
TOGS TOIL TOLD TOLL TOMB TOME TONE TONG TONS TOOK TOOL TOOT TOPS TORE TORN TORT TOSS TOTE TOTS TOUR
TOUT TOWN TOWS TOYS TRAM TRAP TRAY TREE TREK TRIM TRIO TRIP TROD TROT TRUE TSAR TUBA TUBE TUBS TUCK
TUFT TUGS TUNA TUNE TURF TURN TUSK TUTU TWEE TWIG TWIN TWOS TYPE TYPO UGLY UNDO UNIT UNTO UPON URGE
URNS USED USER USES VAIN VALE VAMP VANE VANS VARY VASE VAST VATS VEAL VEER VEIL VEIN VEND VENT VERB
VERY VEST VETO VETS VIAL VIBE VICE VIED VIES VIEW VILE VINE VISA VISE VOID VOLE VOLT VOTE VOWS WADE
WADI WADS WAFT WAGE WAGS WAIF WAIL WAIT WAKE WALK WALL WAND WANE WANT WARD WARE WARM WARN WARP WARS
WART WARY WASH WASP WATT WAVE WAVY WAXY WAYS WEAK WEAN WEAR WEBS WEDS WEED WEEK WEEP WEIR WELD WELL
WELT WEND WENT WEPT WERE WEST WETS WHAT WHEN WHEY WHIM WHIP WHIR WHIZ WHOA WHOM WICK WIDE WIFE WIGS
WILD WILE WILL WILT WILY WIMP WIND WINE WING WINK WINS WIPE WIRE WIRY WISE WISH WISP WITH WITS WOES
WOKE WOKS WOLF WOMB WONT WOOD WOOF WOOL WOOS WORD WORE WORK WORM WORN WOVE WRAP WREN WRIT YAKS YAMS
YANK YAPS YARD YARN YAWN YAWS YEAH YEAR YELL YELP YENS YETI YEWS YIPS YOGA YOGI YOKE YOLK YORE YOUR
YOWL YULE YURT ZANY ZAPS ZEAL ZERO ZEST ZINC ZING ZIPS ZONE ZOOM ZOOS

ABBEY ABBOT ABETS ABHOR ABIDE ABODE ABORT ABOUT ABOVE ABUSE ABYSS ACHED ACHES ACIDS ACORN ACRES
ACRID ACTED ACTOR ACUTE ADAGE ADAPT ADDED ADDER ADDLE ADEPT ADIEU ADMIT ADOBE ADOPT ADORE ADORN
ADULT AFFIX AFIRE AFOOT AFOUL AFTER AGAIN AGAPE AGATE AGAVE AGENT AGILE AGING AGLOW AGONY AGREE
AHEAD AIDED AIDES AILED AIMED AIRED AISLE ALARM ALBUM ALDER ALERT ALGAE ALIAS ALIBI ALIEN ALIGN
ALIKE ALIVE ALLAY ALLEY ALLOT ALLOW ALLOY ALOES ALOFT ALOHA ALONE ALONG ALOOF ALOUD ALPHA ALTAR
ALTER ALTOS AMASS AMAZE AMBER AMBLE AMEND AMENS AMISS AMITY AMONG AMPLE AMPLY AMUSE ANGEL ANGER
ANGLE ANGRY ANGST ANISE ANKLE ANNEX ANNOY ANNUL ANODE ANTES ANTIC ANVIL AORTA APART APHID APING
APPLE APPLY APRON APTLY ARBOR ARCED ARDOR AREAS ARENA ARGON ARGUE ARIAS ARISE ARMED ARMOR AROMA
AROSE ARRAY ARROW ARSON ARTSY ASHEN ASHES ASIDE ASKED ASKEW ASPEN ASPIC ASSAY ASSET ASTER ATLAS
ATOLL ATOMS ATONE ATTIC AUDIO AUDIT AUGER AUGUR AUNTS AURAS AUTOS AVAIL AVERT AVIAN AVOID AVOWS
AWAIT AWAKE AWARD AWARE AWASH AWFUL AWOKE AXIAL AXIOM AXLES AZURE BABES BACKS BACON BADGE BADLY
BAGEL BAGGY BAILS BAITS BAKED BAKER BAKES BALED BALES BALKS BALLS BALMS BALMY BALSA BANAL BANDS
BANDY BANES BANGS BANJO BANKS BARBS BARDS BARED BARES BARGE BARKS BARNS BARON BASAL BASED BASES
BASIC BASIL BASIN BASIS BASKS BASTE BATCH BATED BATHE BATHS BATIK BATON BATTY BAWLS BAYED BAYOU
BEACH BEADS BEADY BEAKS BEAMS BEANS BEARD BEARS BEAST BEATS BEECH BEEFS BEEFY BEEPS BEERS BEETS
BEFIT BEGAN BEGAT BEGET BEGIN BEGUN BEIGE BEING BELCH BELIE BELLE BELLS BELLY BELOW BELTS BENCH
BENDS BERET BERRY BERTH BERYL BESET BEVEL BEZEL BIBLE BICEP BIDED BIDET BIGOT BIKED BIKER BIKES
BILGE BILLS BINDS BINGE BINGO BIOME BIPED BIRCH BIRDS BIRTH BISON BITES BLABS BLACK BLADE BLAME
BLAND BLANK BLARE BLAST BLAZE BLEAK BLEAT BLEED BLEEP BLEND BLESS BLIMP BLIND BLINK BLIPS BLISS
BLITZ BLOAT BLOBS BLOCK BLOCS BLOGS BLOKE BLOND BLOOD BLOOM BLOTS BLOWN BLOWS BLUER BLUES BLUFF
BLUNT BLURB BLURS BLURT BLUSH BOARD BOARS BOAST BOATS BODED BODES BOGEY BOGGY BOGUS BOILS BOLTS
BOMBS BONDS BONED BONES BONGO BONUS BOOED BOOKS BOOMS BOONS BOORS BOOST BOOTH BOOTS BOOTY BOOZE
BORAX BORED BORER BORES BORNE BOSOM BOSSY BOTCH BOUGH BOUND BOUTS BOWED BOWEL BOWER BOWLS BOXED
BOXER BOXES BRACE BRAGS BRAID BRAIN BRAKE BRAND BRASH BRASS BRATS BRAVE BRAVO BRAWL BRAWN BRAYS
BREAD BREAK BREED BREWS BRIAR BRIBE BRICK BRIDE BRIEF BRIMS BRINE BRING BRINK BRINY BRISK BROAD
BROIL BROKE BROOD BROOK BROOM BROTH BROWN BROWS BRUNT BRUSH BRUTE BUCKS BUDDY BUDGE BUGGY BUGLE
BUILD BUILT BULBS BULGE BULKS BULKY BULLS BULLY BUMPS BUMPY BUNCH BUNKS BUNNY BUNTS BUOYS BURLY
BURNS BURNT BURPS BURRO BURRS BURST BUSES BUSHY BUSTS BUTTE BUTTS BUYER BYLAW BYTES BYWAY CABAL
CABIN CABLE CACAO CACHE CACTI CADDY CADET CAFES CAGED CAGES CAGEY CAIRN CAKED CAKES CALLS CALMS
CAMEL CAMEO CAMPS CANAL CANDY CANED CANES CANNY CANOE CANON CAPED CAPER CAPES CARAT CARDS CARED
CARER CARES CARGO CAROL CARPS CARRY CARTS CARVE CASED CASES CASKS CASTE CASTS CATCH CATER CATTY
CAULK CAUSE CAVED CAVES CAVIL CEASE CEDAR CEDED CEDES CELLO CELLS CENTS CHAFE CHAFF CHAIN CHAIR
CHALK CHAMP CHANT CHAOS CHAPS CHARD CHARM CHARS CHART CHASE CHASM CHATS CHEAP CHEAT CHECK CHEEK
CHEEP CHEER CHEFS CHESS CHEST CHEWS CHEWY CHICK CHIDE CHIEF CHILD CHILI CHILL CHIME CHIMP CHINA
CHINS CHIPS CHIRP CHIVE CHOIR CHOKE CHOMP CHOPS CHORD CHORE CHOSE CHUCK CHUGS CHUMP CHUMS CHUNK
CHURN CHUTE CIDER CIGAR CINCH CIRCA CITED CITES CIVET CIVIC CIVIL CLACK CLAIM CLAMP CLAMS CLANG
CLANK CLANS CLAPS CLASH CLASP CLASS CLAWS CLAYS CLEAN CLEAR CLEAT CLEFS CLEFT CLERK CLICK CLIFF
CLIMB CLIME CLING CLINK CLIPS CLOAK CLOCK CLODS CLOGS CLOMP CLONE CLOSE CLOTH CLOTS CLOUD CLOUT
CLOVE CLOWN CLUBS CLUCK CLUED CLUES CLUMP CLUNG CLUNK COACH COALS COAST COATS COBRA COCOA CODED
CODER CODES COILS COINS COLAS COLDS COLIC COLON COLOR COLTS COMAS COMBO COMBS COMES COMET COMFY
COMIC COMMA CONCH CONDO CONES CONGA CONIC COOED COOKS COOLS COOPS COOTS COPED COPES COPSE CORAL
CORDS CORED CORES CORGI CORKS CORNS CORNY CORPS COSTS COUCH COUGH COULD COUNT COUPE COUPS COURT
COVEN COVER COVES COVET COWED COWER COWLS COYLY CRABS CRACK CRAFT CRAGS CRAMP CRAMS CRANE CRANK
CRASH CRASS CRATE CRAVE CRAWL CRAZE CRAZY CREAK CREAM CREDO CREED CREEK CREEL CREEP CREPE CREPT
CRESS CREST CREWS CRIBS CRICK CRIED CRIER CRIES CRIME CRIMP CRISP CROAK CROCK CRONE CRONY CROOK
CROON CROPS CROSS CROUP CROWD CROWN CROWS CRUDE CRUEL CRUET CRUMB CRUSH CRUST CRYPT CUBED CUBES
CUBIC CUBIT CUFFS CULLS CULTS CUMIN CURBS CURDS CURED CURES CURIO CURLS CURLY CURRY CURSE CURVE
CURVY CUSPS CYCLE CYNIC CYSTS DADDY DAILY DAIRY DAISY DALES DALLY DAMES DAMPS DANCE DANDY DARED
DARES DARNS DARTS DATED DATES DATUM DAUBS DAUNT DAWNS DAZED DAZES DEALS DEALT DEANS DEARS DEATH
DEBIT DEBTS DEBUG DEBUT DECAF DECAL DECAY DECKS DECOR DECOY DECRY DEEDS DEEMS DEEPS DEFER DEIFY
DEIGN DEITY DELAY DELIS DELLS DELTA DELVE DEMON DEMOS DEMUR DENIM DENSE DENTS DEPOT DEPTH DERBY
DESKS DETER DETOX DEUCE DEVIL DIALS DIARY DICED DICEY DIETS DIGIT DIKES DIMES DIMLY DINED DINER
DINES DINGO DINGS DINGY DIODE DIRGE DIRTY DISCO DISCS DISKS DITCH DITTO DITTY DIVAN DIVAS DIVED
DIVER DIVES DIVOT DIZZY DOCKS DODGE DODGY DODOS DOGMA DOILY DOING DOLED DOLES DOLLS DOLLY DOLTS
DOMED DOMES DONOR DONUT DOOMS DOORS DOPED DOPES DOPEY DORMS DOSED DOSES DOTED DOTES DOTTY DOUBT
DOUGH DOUSE DOVES DOWDY DOWEL DOWNS DOWNY DOWRY DOWSE DOZED DOZEN DOZES DRAFT DRAGS DRAIN DRAKE
DRAMA DRAMS DRANK DRAPE DRAWL DRAWN DRAWS DREAD DREAM DREGS DRESS DRIED DRIER DRIES DRIFT DRILL
DRILY DRINK DRIPS DRIVE DROLL DRONE DROOL DROOP DROPS DROSS DROVE DROWN DRUGS DRUID DRUMS DRUNK
DRYER DRYLY DUCAL DUCHY DUCKS DUCTS DUDES DUELS DUETS DUKES DULLS DULLY DUMMY DUMPS DUMPY DUNCE
DUNES DUNKS DUPED DUPES DUSKS DUSKY DUSTS DUSTY DUVET DWARF DWELL DWELT DYING EAGER EAGLE EARED
EARLS EARLY EARNS EARTH EASED EASEL EASES EATEN EATER EAVES EBBED EBONY EDGED EDGES EDICT EDIFY
EDITS EERIE EGGED EGRET EIDER EIGHT EJECT EKING ELAND ELATE ELBOW ELDER ELECT ELEGY ELFIN ELIDE
ELITE ELOPE ELUDE ELVES EMAIL EMBED EMBER EMCEE EMERY EMIRS EMITS EMOTE EMPTY ENACT ENDED ENDOW
ENEMY ENJOY ENNUI ENSUE ENTER ENTRY ENVOY EPICS EPOCH EPOXY EQUAL EQUIP ERASE ERECT ERODE ERRED
ERROR ERUPT ESSAY ESTER ETHER ETHIC ETHOS EUROS EVADE EVENS EVENT EVERY EVICT EVILS EVOKE EXACT
EXALT EXAMS EXCEL EXERT EXILE EXIST EXITS EXPAT EXPEL EXTOL EXTRA EXUDE EXULT EYING FABLE FACED
FACES FACET FACTS FADED FADES FAILS FAINT FAIRS FAIRY FAITH FAKED FAKES FALLS FALSE FAMED FANCY
FANGS FARCE FARED FARES FARMS FASTS FATAL FATED FATES FATTY FAULT FAUNA FAUNS FAVOR FAWNS FAXED
FAXES FAZED FAZES FEARS FEAST FEATS FEEDS FEELS FEIGN FEINT FELLS FELON FELTS FEMUR FENCE FENDS
FERAL FERNS FERRY FETAL FETCH FETED FETES FETID FEUDS FEVER FEWER FIBER FIBRE FIELD FIEND FIERY
FIFTH FIFTY FIGHT FILCH FILED FILES FILET FILLS FILLY FILMS FILMY FILTH FINAL FINCH FINDS FINED
FINER FINES FIRED FIRES FIRMS FIRST FISHY FISTS FIVES FIXED FIXER FIXES FIZZY FJORD FLAGS FLAIL
FLAIR FLAKE FLAKY FLAME FLANK FLANS FLAPS FLARE FLASH FLASK FLATS FLAWS FLAYS FLEAS FLECK FLEES
FLEET FLESH FLICK FLIER FLIES FLING FLINT FLIPS FLIRT FLITS FLOAT FLOCK FLOES FLOGS FLOOD FLOOR
FLOPS FLORA FLOSS FLOUR FLOUT FLOWN FLOWS FLUES FLUFF FLUID FLUKE FLUME FLUNG FLUNK FLUSH FLUTE
FLYER FOALS FOAMS FOAMY FOCAL FOCUS FOGGY FOILS FOIST FOLDS FOLIO FOLKS FOLLY FONTS FOODS FOOLS
FOOTS FORAY FORCE FORDS FORGE FORGO FORKS FORMS FORTE FORTH FORTS FORTY FORUM FOULS FOUND FOUNT
FOURS FOWLS FOXED FOXES FOYER FRAIL FRAME FRANC FRANK FRAUD FRAYS FREAK FREED FREER FREES FRESH
FRETS FRIAR FRIED FRIES FRILL FRISK FRIZZ FROCK FROGS FROND FRONT FROST FROTH FROWN FROZE FRUIT
FRYER FUDGE FUELS FUGUE FULLY FUMED FUMES FUNDS FUNGI FUNKS FUNKY FUNNY FURLS FUROR FURRY FUSED
FUSES FUSSY FUSTY FUTON FUZZY GABLE GAFFE GAILY GAINS GAITS GALAS GALES GALLS GAMED GAMER GAMES
GAMMA GAMUT GANGS GAPED GAPES GARBS GASES GASPS GASSY GATED GATES GATOR GAUDY GAUGE GAUNT GAUZE
GAVEL GAWKS GAWKY GAZED GAZER GAZES GEARS GECKO GEEKY GEESE GENES GENIE GENRE GENUS GEODE GERMS
GHOST GHOUL GIANT GIDDY GIFTS GILDS GILLS GIRDS GIRLS GIRTH GISTS GIVEN GIVER GIVES GIZMO GLADE
GLAND GLARE GLASS GLAZE GLEAM GLEAN GLENS GLIDE GLINT GLITZ GLOAT GLOBE GLOOM GLORY GLOSS GLOVE
GLOWS GLUED GLUES GLYPH GNARL GNASH GNATS GNAWS GNOME GOADS GOALS GOATS GODLY GOING GOLDS GOLEM
GOLLY GONER GONGS GOODS GOODY GOOEY GOOFS GOOFY GOONS GOOSE GORED GORES GORGE GORSE GOUGE GOURD
GOWNS GRABS GRACE GRADE GRAFT GRAIL GRAIN GRAMS GRAND GRANT GRAPE GRAPH GRASP GRASS GRATE GRAVE
GRAVY GRAYS GRAZE GREAT GREBE GREED GREEN GREET GREYS GRIDS GRIEF GRILL GRIME GRIMY GRIND GRINS
GRIPE GRIPS GRIST GRITS GROAN GROIN GROOM GROPE GROSS GROUP GROUT GROVE GROWL GROWN GROWS GRUBS
GRUEL GRUFF GRUMP GRUNT GUANO GUARD GUAVA GUESS GUEST GUIDE GUILD GUILE GUILT GUISE GULCH GULFS
GULLS GULLY GULPS GUMBO GUMMY GUPPY GURUS GUSTO GUSTS GUSTY GUTSY HABIT HACKS HAIKU HAILS HAIRS
HAIRY HALLS HALOS HALTS HALVE HANDS HANDY HANGS HAPPY HARDY HAREM HARES HARMS HARPS HARPY HARRY
HARSH HASTE HASTY HATCH HATED HATER HATES HAULS HAUNT HAVEN HAVES HAVOC HAWKS HAZED HAZEL HAZES
HEADS HEADY HEALS HEAPS HEARD HEARS HEART HEATH HEATS HEAVE HEAVY HEDGE HEEDS HEELS HEFTY HEIRS
HEIST HELIX HELLO HELLS HELMS HELPS HENCE HENNA HERBS HERDS HERON HERTZ HEWED HEXED HIDES HIGHS
HIKED HIKER HIKES HILLS HILLY HILTS HINDS HINGE HINTS HIPPO HIRED HIRES HITCH HIVES HOARD HOARY
HOBBY HOIST HOLDS HOLED HOLES HOLLY HOMED HOMER HOMES HONED HONES HONEY HONKS HONOR HOODS HOOFS
HOOKS HOOPS HOOTS HOPED HOPES HORDE HORNS HORSE HOSED HOSES HOSTS HOTEL HOTLY HOUND HOURS HOUSE
HOVEL HOVER HOWDY HOWLS HUFFS HUFFY HULKS HULLS HUMAN HUMID HUMOR HUMPS HUMUS HUNCH HUNKS HUNTS
HURLS HURRY HURTS HUSKS HUSKY HUTCH HYDRA HYENA HYMNS HYPED HYPER HYPES ICIER ICILY ICING ICONS
IDEAL IDEAS IDIOM IDIOT IDLED IDLER IDLES IDOLS IDYLL IGLOO IMAGE IMBUE IMPEL IMPLY INANE INAPT
INBOX INCUR INDEX INDIE INEPT INERT INFER INGOT INKED INLAY INLET INNER INPUT INSET INTER INTRO
INURE IONIC IOTAS IRATE IRKED IRONS IRONY ISLES ISLET ISSUE ITCHY ITEMS IVIED IVORY JACKS JADED
JADES JAILS JAMBS JAUNT JAZZY JEANS JEEPS JEERS JELLY JERKS JERKY JESTS JETTY JEWEL JIBES JIFFY
JILTS JIVES JOINS JOINT JOIST JOKED JOKER JOKES JOLLY JOLTS JOULE JOUST JOWLS JUDGE JUICE JUICY
JUMBO JUMPS JUMPY JUNKS JUNTA JUROR KAPUT KARAT KARMA KAYAK KAZOO KEBAB KEELS KEEPS KETCH KEYED
KHAKI KICKS KILLS KILNS KILOS KILTS KINDS KINGS KINKS KIOSK KITES KITTY KIWIS KNACK KNAVE KNEAD
KNEED KNEEL KNEES KNELL KNELT KNIFE KNITS KNOBS KNOCK KNOLL KNOTS KNOWN KNOWS KOALA KRILL KUDOS
LABEL LABOR LACED LACES LACKS LADEN LADLE LAGER LAIRD LAIRS LAKES LAMBS LAMED LAMES LAMPS LANCE
LANDS LANES LANKY LAPEL LAPSE LARCH LARDS LARGE LARGO LARKS LARVA LASER LASSO LASTS LATCH LATER
LATEX LATHE LATTE LAUDS LAUGH LAWNS LAYER LAZED LAZES LEACH LEADS LEAFS LEAFY LEAKS LEAKY LEANS
LEANT LEAPS LEAPT LEARN LEASE LEASH LEAST LEAVE LEDGE LEECH LEEKS LEERS LEERY LEFTS LEFTY LEGAL
LEGGY LEMON LEMUR LENDS LEPER LETUP LEVEE LEVEL LEVER LIARS LIBEL LICKS LIEGE LIENS LIFER LIFTS
LIGHT LIKED LIKEN LIKES LILAC LILTS LIMBO LIMBS LIMES LIMIT LIMOS LIMPS LINED LINEN LINER LINES
LINGO LINKS LIONS LIPID LISPS LISTS LITER LITHE LITRE LIVED LIVEN LIVER LIVES LIVID LLAMA LOADS
LOAFS LOAMY LOANS LOATH LOBBY LOBED LOBES LOCAL LOCKS LOCUS LODES LODGE LOESS LOFTS LOFTY LOGIC
LOGIN LOGOS LOINS LOLLS LONER LONGS LOOKS LOOMS LOONS LOOPS LOOPY LOOSE LOOTS LOPED LOPES LORDS
LORRY LOSER LOSES LOTTO LOTUS LOUSE LOUSY LOUTS LOVED LOVER LOVES LOWER LOWLY LOYAL LUCID LUCKY
LULLS LUMEN LUMPS LUMPY LUNAR LUNCH LUNGE LUNGS LUPIN LURCH LURED LURES LURID LURKS LUSTS LUSTY
LUTES LYING LYMPH LYRES LYRIC MACAW MACES MACHO MACRO MADAM MADLY MAFIA MAGIC MAGMA MAIDS MAILS
MAIMS MAINS MAIZE MAJOR MAKER MAKES MALES MALLS MALTS MAMBO MANES MANGE MANGO MANGY MANIA MANIC
MANLY MANNA MANOR MANSE MAPLE MARCH MARES MARKS MARRY MARSH MARTS MASER MASKS MASON MASTS MATCH
MATED MATES MATEY MATTE MAULS MAUVE MAXIM MAYBE MAYOR MAZES MEADS MEALS MEALY MEANS MEANT MEATS
MEATY MEDAL MEDIA MEDIC MEETS MELDS MELEE MELON MELTS MEMES MEMOS MENDS MENUS MEOWS MERCY MERGE
MERIT MERRY MESAS MESSY METAL METED METER METES METRE METRO MICRO MIDGE MIDST MIGHT MILER MILES
MILKS MILKY MILLS MIMED MIMES MIMIC MINCE MINDS MINED MINER MINES MINKS MINOR MINTS MINTY MINUS
MIRED MIRES MIRTH MISER MISTS MISTY MITER MITES MITTS MIXED MIXER MIXES MOANS MOATS MOCHA MOCKS
MODAL MODEL MODEM MODES MOGUL MOIST MOLAR MOLDS MOLDY MOLES MOLTS MONEY MONKS MONTH MOOCH MOODS
MOODY MOOED MOONS MOORS MOOSE MOOTS MOPED MOPES MORAL MORAY MOREL MORPH MOSSY MOTEL MOTES MOTHS
MOTIF MOTOR MOTTO MOULD MOULT MOUND MOUNT MOURN MOUSE MOUSY MOUTH MOVED MOVER MOVES MOVIE MOWED
MOWER MUCKS MUCKY MUCUS MUDDY MUFFS MUGGY MULCH MULES MULLS MUMMY MUMPS MUNCH MURAL MURKY MUSED
MUSES MUSHY MUSIC MUSKY MUSTS MUSTY MUTED MUTES MUTTS MYRRH MYTHS NACHO NADIR NAILS NAIVE NAKED
NAMED NAMES NANNY NAPES NASAL NASTY NATAL NATTY NAVAL NAVEL NAVES NEARS NECKS NEEDS NEEDY NEIGH
NERDS NERDY NERVE NERVY NESTS NEVER NEWER NEWLY NEWTS NICER NICHE NICKS NIECE NIFTY NIGHT NINES
NINJA NINTH NIPPY NOBLE NOBLY NODAL NODES NOISE NOISY NOMAD NOOKS NOONS NOOSE NORMS NORTH NOSED
NOSES NOSEY NOTCH NOTED NOTES NOUNS NOVEL NUDGE NUKES NULLS NUMBS NURSE NUTTY NYLON NYMPH OAKEN
OASES OASIS OATEN OATHS OBESE OBEYS OBOES OCCUR OCEAN OCHER OCHRE OCTAL OCTET ODDER ODDLY ODORS
ODOUR OFFAL OFFER OFTEN OGLED OGLES OGRES OILED OINKS OKAYS OLDEN OLDER OLDIE OLIVE OMEGA OMENS
OMITS ONION ONSET OOMPH OOZED OOZES OPALS OPENS OPERA OPINE OPIUM OPTED OPTIC ORALS ORATE ORBIT
ORCAS ORDER ORGAN OTHER OTTER OUGHT OUNCE OUSTS OUTDO OUTED OUTER OVALS OVARY OVATE OVENS OVERS
OVERT OVINE OVOID OWING OWLET OWNED OWNER OXBOW OXIDE OZONE PACED PACER PACES PACKS PACTS PADDY
PADRE PAEAN PAGAN PAGED PAGER PAGES PAILS PAINS PAINT PAIRS PALED PALER PALES PALLS PALMS PALSY
PANDA PANEL PANES PANGS PANIC PANSY PANTS PAPAL PAPAS PAPER PARED PARES PARKA PARKS PARRY PARSE
PARTS PARTY PASTA PASTE PASTY PATCH PATES PATHS PATIO PATSY PATTY PAUSE PAVED PAVES PAWED PAWNS
PAYEE PAYER PEACE PEACH PEAKS PEALS PEARL PEARS PEATY PECAN PECKS PEDAL PEEKS PEELS PEEPS PEERS
PELTS PENAL PENCE PENNE PENNY PEONY PEPPY PERCH PERIL PERKS PERKY PERMS PESKY PESOS PESTO PESTS
PETAL PETER PETTY PHASE PHIAL PHONE PHONY PHOTO PIANO PICKS PICKY PIECE PIERS PIETY PIGGY PIKES
PILAF PILED PILES PILLS PILOT PINCH PINED PINES PINEY PINGS PINKS PINKY PINTO PINTS PIOUS PIPED
PIPER PIPES PIPIT PIQUE PISTE PITAS PITCH PITHY PITON PIVOT PIXEL PIXIE PIZZA PLACE PLAID PLAIN
PLAIT PLANE PLANK PLANS PLANT PLATE PLAYS PLAZA PLEAD PLEAS PLEAT PLIED PLIES PLODS PLOPS PLOTS
PLOWS PLOYS PLUCK PLUGS PLUMB PLUME PLUMP PLUMS PLUNK PLUSH POACH POEMS POETS POINT POISE POKED
POKER POKES POLAR POLED POLES POLKA POLLS POLYP PONDS POOCH POOLS POPES POPPY PORCH PORED PORES
PORTS POSED POSER POSES POSIT POSSE POSTS POTTY POUCH POUND POURS POUTS POWER PRAMS PRANK PRATE
PRAWN PRAYS PREEN PREPS PRESS PREYS PRICE PRICK PRIDE PRIED PRIES PRIME PRIMP PRINT PRIOR PRISE
PRISM PRIVY PRIZE PROBE PRODS PROMO PROMS PRONE PRONG PROOF PROPS PROSE PROUD PROVE PROWL PROWS
PROXY PRUDE PRUNE PSALM PUCKS PUDGY PUFFS PUFFY PULLS PULPS PULPY PULSE PUMAS PUMPS PUNCH PUNKS
PUNTS PUPAE PUPIL PUPPY PUREE PURER PURGE PURRS PURSE PUSHY PUTTS PUTTY PYGMY PYLON PYRES QUACK
QUADS QUAFF QUAIL QUAKE QUALM QUARK QUART QUASH QUAYS QUEEN QUELL QUERY QUEST QUEUE QUICK QUIET
QUILL QUILT QUIPS QUIRK QUITE QUITS QUOTA QUOTE RABBI RABID RACED RACER RACES RACKS RADAR RADII
RADIO RADON RAFTS RAGED RAGES RAIDS RAILS RAINS RAINY RAISE RAJAH RAKED RAKES RALLY RAMEN RAMPS
RANCH RANGE RANGY RANKS RANTS RAPID RARER RASPS RASPY RATED RATES RATIO RATTY RAVED RAVEL RAVEN
RAVES RAYON RAZED RAZES RAZOR REACH REACT READS READY REALM REAMS REAPS REARM REARS REBAR REBEL
REBUS REBUT RECAP RECUR REDID REEDS REEDY REEFS REEKS REELS REFER REFIT REGAL REHAB REIGN REINS
RELAX RELAY RELIC RELIT REMIT REMIX RENAL RENDS RENEW RENTS REPAY REPEL REPLY RERAN RERUN RESET
RESIN RESTS RETCH RETIE RETRO RETRY REUSE REVEL REVUE RHINO RHYME RIDER RIDES RIDGE RIFFS RIFLE
RIFTS RIGHT RIGID RIGOR RILED RILES RILLS RINDS RINGS RINKS RINSE RIOTS RIPEN RIPER RISEN RISER
RISES RISKS RISKY RITES RITZY RIVAL RIVEN RIVER RIVET ROACH ROADS ROAMS ROARS ROAST ROBED ROBES
ROBIN ROBOT ROCKS ROCKY RODEO ROGUE ROLES ROLLS ROMPS ROOFS ROOKS ROOMS ROOMY ROOST ROOTS ROPED
ROPES ROSES ROSIN ROTAS ROTOR ROUGE ROUGH ROUND ROUSE ROUTE ROUTS ROVED ROVER ROVES ROWAN ROWDY
ROWED ROWER ROYAL RUDDY RUDER RUGBY RUING RUINS RULED RULER RULES RUMBA RUMMY RUMOR RUMPS RUNES
RUNGS RUNIC RUNNY RUNTS RUPEE RURAL RUSES RUSTS RUSTY SABER SABLE SABRE SACKS SADLY SAFER SAFES
SAGAS SAGES SAGGY SAILS SAINT SAKES SALAD SALES SALLY SALON SALSA SALTS SALTY SALVE SALVO SAMBA
SANDS SANDY SANER SAPPY SARIS SASSY SATED SATES SATIN SATYR SAUCE SAUCY SAUNA SAUTE SAVED SAVER
SAVES SAVOR SAVVY SAWED SCABS SCALD SCALE SCALP SCALY SCAMP SCAMS SCANS SCANT SCARE SCARF SCARP
SCARS SCARY SCENE SCENT SCION SCOFF SCOLD SCONE SCOOP SCOOT SCOPE SCORE SCORN SCOUR SCOUT SCOWL
SCRAM SCRAP SCREE SCREW SCRUB SCRUM SCUBA SCUFF SCULL SEALS SEAMS SEAMY SEARS SEATS SECTS SEDAN
SEDGE SEEDS SEEDY SEEKS SEEMS SEEPS SEERS SEGUE SEIZE SELLS SENDS SENSE SEPAL SEPIA SERFS SERGE
SERIF SERUM SERVE SETUP SEVEN SEVER SEWED SEWER SHACK SHADE SHADY SHAFT SHAKE SHAKY SHALE SHALL
SHAME SHAMS SHANK SHAPE SHARD SHARE SHARK SHARP SHAVE SHAWL SHEAF SHEAR SHEDS SHEEN SHEEP SHEER
SHEET SHEIK SHELF SHELL SHIED SHIES SHIFT SHIMS SHINE SHINS SHINY SHIPS SHIRE SHIRK SHIRT SHOAL
SHOCK SHOES SHONE SHOOK SHOOS SHOOT SHOPS SHORE SHORN SHORT SHOTS SHOUT SHOVE SHOWN SHOWS SHOWY
SHRED SHREW SHRUB SHRUG SHUCK SHUNS SHUNT SHUSH SHUTS SHYLY SIDED SIDES SIDLE SIEGE SIEVE SIFTS
SIGHS SIGHT SIGMA SIGNS SILKS SILKY SILLS SILLY SILOS SILTY SINCE SINES SINEW SINGE SINGS SINKS
SINUS SIRED SIREN SIRES SISAL SITAR SITED SITES SIXES SIXTH SIXTY SIZED SIZES SKATE SKEIN SKEWS
SKIDS SKIED SKIER SKIES SKIFF SKILL SKIMP SKIMS SKINK SKINS SKIPS SKIRT SKITS SKULK SKULL SKUNK
SLABS SLACK SLAIN SLAKE SLAMS SLANG SLANT SLAPS SLASH SLATE SLATS SLAVE SLAYS SLEDS SLEEK SLEEP
SLEET SLEPT SLEWS SLICE SLICK SLIDE SLIME SLIMY SLING SLINK SLIPS SLITS SLOBS SLOGS SLOOP SLOPE
SLOPS SLOSH SLOTH SLOTS SLOWS SLUGS SLUMP SLUMS SLUNG SLUNK SLURP SLURS SLUSH SLYLY SMACK SMALL
SMART SMASH SMEAR SMELL SMELT SMILE SMIRK SMITE SMITH SMOCK SMOKE SMOKY SMOTE SNACK SNAGS SNAIL
SNAKE SNAKY SNAPS SNARE SNARL SNEAK SNEER SNIDE SNIFF SNIPE SNIPS SNOBS SNOOP SNORE SNORT SNOUT
SNOWS SNOWY SNUBS SNUCK SNUFF SOAKS SOAPS SOAPY SOARS SOBER SOCKS SODAS SOFAS SOGGY SOILS SOLAR
SOLED SOLES SOLID SOLOS SOLVE SONAR SONGS SONIC SOOTY SOPPY SORER SORES SORRY SORTS SOULS SOUND
SOUPS SOUPY SOURS SOUTH SOWED SOWER SPACE SPADE SPANK SPANS SPARE SPARK SPARS SPASM SPATE SPATS
SPAWN SPEAK SPEAR SPECK SPECS SPEED SPELL SPELT SPEND SPENT SPEWS SPICE SPICY SPIED SPIEL SPIES
SPIKE SPIKY SPILL SPILT SPINE SPINS SPINY SPIRE SPITE SPITS SPLAT SPLAY SPLIT SPOIL SPOKE SPOOF
SPOOK SPOOL SPOON SPOOR SPORE SPORT SPOTS SPOUT SPRAT SPRAY SPREE SPRIG SPUDS SPURN SPURS SPURT
SQUAD SQUAT SQUIB SQUID STABS STACK STAFF STAGE STAGS STAID STAIN STAIR STAKE STALE STALK STALL
STAMP STAND STANK STARE STARK STARS START STASH STATE STATS STAVE STAYS STEAD STEAK STEAL STEAM
STEED STEEL STEEP STEER STEIN STEMS STEPS STERN STEWS STICK STIES STIFF STILE STILL STILT STING
STINK STINT STIRS STOAT STOCK STOIC STOKE STOLE STOMP STONE STONY STOOD STOOL STOOP STOPS STORE
STORK STORM STORY STOUT STOVE STOWS STRAP STRAW STRAY STREW STRIP STROP STRUM STRUT STUBS STUCK
STUDS STUDY STUFF STUMP STUNG STUNK STUNS STUNT STYLE SUAVE SUCKS SUEDE SUGAR SUING SUITE SUITS
SULKS SULKY SULLY SUMAC SUMPS SUNNY SUNUP SUPER SURER SURFS SURGE SURLY SUSHI SWABS SWAMI SWAMP
SWANS SWAPS SWARM SWATH SWATS SWAYS SWEAR SWEAT SWEDE SWEEP SWEET SWELL SWEPT SWIFT SWIGS SWILL
SWIMS SWINE SWING SWIPE SWIRL SWISH SWOON SWOOP SWORD SWORE SWORN SWUNG SYNOD SYRUP TABBY TABLE
TABOO TACIT TACKS TACKY TACOS TAFFY TAILS TAINT TAKEN TAKER TAKES TALES TALKS TALLY TALON TALUS
TAMED TAMER TAMES TAMPS TANGO TANGS TANGY TANKS TAPAS TAPED TAPER TAPES TAPIR TARDY TARNS TAROT
TARPS TARRY TARTS TASKS TASTE TASTY TATTY TAUNT TAUPE TAWNY TAXED TAXES TAXIS TEACH TEALS TEAMS
TEARS TEARY TEASE TEDDY TEEMS TEENS TEENY TEETH TELLS TEMPO TEMPT TENDS TENET TENON TENOR TENSE
TENTH TENTS TEPEE TEPID TERMS TERNS TERSE TESTS TESTY TEXTS THANK THAWS THEFT THEIR THEME THERE
THESE THETA THICK THIEF THIGH THINE THING THINK THINS THIRD THONG THORN THOSE THREE THREW THROB
THROW THRUM THUDS THUGS THUMB THUMP THYME TIARA TIBIA TICKS TIDAL TIDES TIERS TIFFS TIGER TIGHT
TILDE TILED TILER TILES TILLS TILTS TIMED TIMER TIMES TIMID TINES TINGE TINNY TINTS TIPSY TIRED
TIRES TITAN TITHE TITLE TOADS TOADY TOAST TODAY TODDY TOGAS TOILS TOKEN TOLLS TOMBS TOMES TONAL
TONED TONER TONES TONGS TONIC TONNE TOOLS TOOTH TOOTS TOPAZ TOPIC TORCH TORSO TORTE TORTS TORUS
TOTAL TOTED TOTEM TOTES TOUCH TOUGH TOURS TOUTS TOWED TOWEL TOWER TOWNS TOXIC TOXIN TOYED TRACE
TRACK TRACT TRADE TRAIL TRAIN TRAIT TRAMP TRAMS TRAPS TRASH TRAWL TRAYS TREAD TREAT TREES TREKS
TREND TRESS TRIAD TRIAL TRIBE TRICE TRICK TRIED TRIES TRIKE TRILL TRIMS TRIOS TRIPE TRIPS TRITE
TROLL TROOP TROPE TROTS TROUT TROVE TRUCE TRUCK TRUER TRULY TRUMP TRUNK TRUSS TRUST TRUTH TRYST
TSARS TUBAS TUBBY TUBER TUBES TUCKS TUFTS TULIP TULLE TUMMY TUMOR TUNAS TUNED TUNER TUNES TUNIC
TURBO TURFS TURNS TUSKS TUTOR TUTUS TWAIN TWANG TWEAK TWEED TWEET TWERP TWICE TWIGS TWILL TWINE
TWINS TWIRL TWIST TYING TYPED TYPES TYPOS UDDER ULCER ULTRA UMBER UMBRA UNARM UNBAR UNCAP UNCLE
UNCUT UNDER UNDID UNDUE UNFED UNFIT UNIFY UNION UNITE UNITS UNITY UNLIT UNMET UNPIN UNTIE UNTIL
UNWED UNZIP UPEND UPPED UPPER UPSET URBAN URGED URGES USAGE USERS USHER USING USUAL USURP UTTER
VAGUE VALES VALET VALID VALOR VALUE VALVE VAMPS VANES VAPID VAPOR VASES VAULT VAUNT VEERS VEGAN
VEILS VEINS VELDT VENAL VENDS VENOM VENTS VENUE VERBS VERGE VERSE VERVE VESTS VEXED VEXES VIALS
VIBES VICAR VICES VIDEO VIEWS VIGIL VIGOR VILER VILLA VINES VINYL VIOLA VIPER VIRAL VIRUS VISAS
VISES VISIT VISOR VISTA VITAL VIVID VIXEN VOCAL VODKA VOGUE VOICE VOIDS VOLES VOLTS VOTED VOTER
VOTES VOUCH VOWED VOWEL VYING WACKY WADED WADER WADES WAFER WAFTS WAGED WAGER WAGES WAGON WAIFS
WAILS WAIST WAITS WAIVE WAKEN WAKES WALKS WALLS WALTZ WANDS WANED WANES WANTS WARDS WARES WARMS
WARNS WARPS WARTS WARTY WASPS WASTE WATCH WATER WATTS WAVED WAVER WAVES WAXED WAXEN WAXES WEANS
WEARS WEARY WEAVE WEDGE WEEDS WEEDY WEEKS WEEPS WEEPY WEIGH WEIRD WEIRS WELDS WELLS WELTS WENDS
WHACK WHALE WHARF WHEAT WHEEL WHELK WHELP WHERE WHICH WHIFF WHILE WHIMS WHINE WHINY WHIPS WHIRL
WHIRS WHISK WHIST WHITE WHOLE WHOOP WHORL WHOSE WICKS WIDEN WIDER WIDOW WIDTH WIELD WILDS WILES
WILLS WILTS WIMPS WIMPY WINCE WINCH WINDS WINDY WINED WINES WINGS WINKS WIPED WIPER WIPES WIRED
WIRES WISER WISPS WISPY WITCH WITTY WIVES WOKEN WOLFS WOMAN WOMBS WOMEN WONKY WOODS WOODY WOOED
WOOFS WOOLS WOOLY WOOZY WORDS WORDY WORKS WORLD WORMS WORMY WORRY WORSE WORST WORTH WOULD WOUND
WOVEN WOWED WRACK WRAPS WRATH WREAK WRECK WRENS WREST WRING WRIST WRITE WRITS WRONG WROTE WRUNG
WRYLY YACHT YANKS YARDS YARNS YAWNS YEARN YEARS YEAST YELLS YELPS YETIS YIELD YODEL YOGIS YOKED
YOKEL YOKES YOLKS YOUNG YOURS YOUTH YOWLS YUCCA YUMMY YURTS ZEBRA ZEROS ZESTS ZESTY ZILCH ZINGS
ZIPPY ZONAL ZONED ZONES ZOOMS
