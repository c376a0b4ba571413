aback abbey abbeys abbot abbots abide abided abides abiding ability ablaze able abler ablest ably
aboard abode abodes about above abroad abrupt absence absent absolute absorb absorbed absorbs
abstract absurd abuse abused abuses abusing abyss abysses accent accents accept accepted accepts
access accessed accesses accord accorded accords account accounts accurate accuse accused accuses
accusing ace aces ache ached aches achieve achieved achieves aching acid acids acorn acorns acquire
acquired acquires acre acres acrid across act acted acting action actions active activity actor
actors acts actual actually acute adage adages adapt adapted adapting adapts add added adder adders
adding addition address adds adept adieu adjacent adjust adjusted adjusts admiral admirals admire
admired admires admiring admit admits admitted adopt adopted adopting adopts adore adored adores
adoring adorn adorned
adorning adorns adrift ads adult adults advance advanced advances advent advents adverb adverbs
advert adverts advice advise advised advises advising aerial aerials afar affair affairs affect
affected affects afford afforded affords afield afloat afoot afraid afresh aft after again against
agape agate age aged agencies agency agenda agendas agent agents ages aghast agile aging aglow ago
agog agony agree agreed agreeing agrees aha ahead ahoy aid aide aided aides aiding aids ail ailed
ailing ails aim aimed aiming aims air aircraft aired airier airiest airing airline airlines airport
airports airs airship airships airtight airy aisle aisles ajar akin alarm alarmed alarming alarms
alas albeit album albums alcove alcoves alder alders ale alert alerted alerting alerts ales algae
alias aliases alibi alibis alien aliens alight align aligned aligning aligns alike alit alive all
alley alleys allied allies allocate allow allowed allowing allows alloy alloys allure ally allying
almond almonds almost alms aloe aloes aloft aloha alone along aloof aloud alp alpaca alpacas alpha
alphabet alpine alps already alright also altar altars alter altered altering alters although alto
altos always amateur amateurs amaze amazed amazes amazing amber amble ambled ambles ambling amen
amend amended amending amends amid amiss amity ammo amok among amount amounted amounts amp ample
ampler amplest amply amps amulet amulets amuse amused amuses amusing ancestor anchor anchored
anchors ancient and android androids anew angel angels anger angered angering angers angle angled
angler anglers angles angling angrier angriest angry angst animal animals anise ankle ankles annex
annexes announce annoy annoyed annoying annoys annual anon anorak anoraks another answer answered
answers ant ante anted antelope antenna antennas antes anthem anthems anti antic antics antique
antiques antler antlers ants antsy anvil anvils anxious any anybody anyhow anyone anything anyway
anywhere aorta aortas apace apart apathy ape apes apex aphid aphids apiece app appeal appealed
appeals appear appeared appears append appended appends appetite applaud applauds apple apples
applied applies apply applying approach approve approved approves apps apricot apricots apron aprons
apt aptly aqua aquarium arbor arbors arc arcade arcades arch arched archer archers arches arching
archive archived archives arcs arctic ardent are area areas arena arenas argue argued argues arguing
argument aria arias arid aright arise arisen arises arising ark arks arm armada armadas armchair
armed armies arming armor armors armour armours armpit armpits arms army aroma aromas arose around
arouse aroused arouses arousing arrange arranged arranges array arrays arrest arrested arrests
arrival arrivals arrive arrived arrives arriving arrow arrows arson art arteries artery artful
article articles artier artist artists arts arty ascend ascended ascends ash ashamed ashen ashes
ashore ashy aside asides ask asked askew asking asks asleep asp aspect aspects aspen aspens asps
assemble assert asserted asserts asset assets assign assigned assigns assist assisted assists assume
assumed assumes assuming assure assured assures assuring aster astern asters asthma astir astonish
astral astray astride astute ate athlete athletes athletic atilt atlas atlases atoll atolls atom
atomic atoms atone atoned atones atoning atop attach attached attaches attack attacked attacks
attain attained attains attempt attempts attend attended attends attic attics attire attract
attracts auburn auction auctions audience audio audit audited auditing audits august aunt auntie
aunties aunts aura aural auras aurora auroras austere author authors auto autos autumn autumns avail
avatar avatars avenue avenues average averse avert averted averting averts avian avid avocado
avocados avoid avoided avoiding avoids avow await awaited awaiting awaits awake awaken awakened
awakens awakes awaking award awarded awarding awards aware awash away awe awed awesome awful awhile
awkward awl awls awning awnings awoke awoken awry axe axed axes axing axiom axioms axis axle axles
aye azure

babble babbled babbles babbling babies baboon baboons baby back backed backing backpack backs
backward bacon bad bade badge badger badgered badgers badges badly baffle baffled baffles baffling
bag bagel bagels baggage bagged bagging baggy bagpipe bagpipes bags bail bailed bailing bails bait
baited baiting baits bake baked baker bakeries bakers bakery bakes baking balance balanced balances
balcony bald balder baldest bale baled bales baling ball ballad ballads ballet ballets balloon
balloons ballot ballots balls balm balmier balmiest balms balmy balsa bamboo bamboos ban banal
banana bananas band bandage bandaged bandages banded banding bandit bandits bands bane banes bang
banged banging bangle bangles bangs banish banished banishes banjo banjos bank banked banker bankers
banking banks banned banner banners banning banquet banquets bans banter bar barb barbecue barber
barbers barbs bard bards bare barely barer barest bargain bargains barge barged barges barging bark
barked barking barks barley barmy barn barns baron barons barred barrel barrels barren barrier
barriers barring barrow barrows bars barter bartered barters basal basalt base based bases bash
bashed bashes bashing basic basics basil basin basing basins basis bask basked basket baskets
basking basks bass basses baste basted bastes basting bat batch batches bath bathe bathed bathes
bathing bathroom baths bathtub bathtubs baton batons bats batted batter battered batters battery
batting battle battled battles battling batty bauble baubles bawl bawled bawling bawls bay bays
bazaar bazaars beach beached beaches beaching beacon beacons bead beads beady beagle beagles beak
beaker beakers beaks beam beamed beaming beams bean beanie beanies beans bear beard beards bearer
bearers bearing bears beast beasts beat beaten beater beaters beating beats beau beaus beauties
beauty beaver beavers became because beckon beckoned beckons become becomes becoming bed bedding
bedroll bedrolls bedroom bedrooms beds bedtime bedtimes bee beech beeches beef beefy beehive
beehives been beep beeped beeping beeps beer beers bees beet beetle beetles beets befall befalls
befell befit before beg began beget beggar beggars begged begging begin begins begot begs begun
behalf behave behaved behaves behaving beheld behind behold beholds beige being beings belch belched
belches belching belief beliefs believe believed believes bell belle belles bellies bellow bellowed
bellows bells belly belong belonged belongs below belt belted belting belts bench benches bend
bending bends beneath benefit benefits benign bent bereft beret berets berries berry berth berths
beryl beset beside besides best bestow bet beta betray betrays bets betted better betting between
bevel bevy beware bewared bewares bewaring beyond bias biased biases biasing bib bible bibles bibs
bicker bickered bickers bicycle bicycles bid bidding bide bids big bigger biggest bigot bigots bike
biked biker bikers bikes biking bile bilge bill billed billing billow billows bills bin binary bind
binder binders binding binds binge bingo binned binning bins biology birch birches bird birdie
birdies birds birth birthday births biscuit biscuits bishop bishops bison bistro bistros bit bite
bites biting bits bitten bitter bizarre black blackcap blacker blackest blade blades blah blame
blamed blames blaming bland blander blandest blank blanket blankets blanks blare blared blares
blaring blast blasted blasting blasts blaze blazed blazer blazers blazes blazing bleach bleached
bleaches bleak bleaker bleakest bleat bleated bleating bleats bled bleed bleeding bleeds blend
blended blender blenders blending blends bless blessed blesses blessing blew blimp blimps blind
blinded blinding blinds blink blinked blinking blinks blip blips bliss blister blisters blithe blitz
blizzard bloat bloated bloating bloats blob blobs bloc block blocked blocking blocks blocs blog
blogged blogging blogs bloke blokes blond blonde blondes blood bloody bloom bloomed blooming blooms
blossom blossoms blot blots blotted blotting blouse blouses blow blowing blown blows blue bluebell
bluer bluest bluff blunt blunted blunting blunts blur blurb blurred blurring blurry blurs blurt
blurted blurting blurts blush blushed blushes blushing boar board boarded boarding boards boars
boast boasted boasting boasts boat boated boater boaters boating boats bob bobbed bobbin bobbing
bobbins bobcat bobcats bobs bod bode boded bodes bodies bodily boding bods body bog boggy bogs bogus
boil boiled boiler boilers boiling boils bold bolder boldest boldly bolt bolted bolting bolts bomb
bombed bombing bombs bond bonded bonding bonds bone bones bonfire bonfires bongo bongos bonier
boniest bonnet bonnets bonus bonuses bony boo booed booing book bookcase booked booking books boom
boomed booming booms boon boor boos boost boosted boosting boosts boot booted booth booths booting
boots booty booze border bordered borders bore bored boredom bores boring born borne borrow borrowed
borrows bosom bosoms boss bossed bosses bossier bossiest bossing bossy botany botch botched botches
botching both bother bothered bothers bottle bottled bottles bottling bottom bottoms bough boughs
bought boulder boulders bounce bounced bounces bouncier bouncing bouncy bound boundary bounded
bounding bounds bounties bounty bouquet bouquets bout bouts bovine bow bowed bowing bowl bowled
bowler bowlers bowling bowls bows box boxed boxer boxers boxes boxing boy boyish boys bozo bozos bra
brace braced bracelet braces bracing bracken bracket brackets brag bragged bragging brags braid
braided braiding braids brain brainier brains brainy brake braked brakes braking bramble brambles
bran branch branched branches brand branded branding brands brandy bras brash brasher brashest brass
brat brats brave braved braver braves bravest braving bravo brawl brawled brawling brawls brawn bray
brayed braying brays brazen breach breaches bread breads break breaker breakers breaking breaks
breast breasts breath breathe breathed breathes breaths bred breed breeding breeds breeze breezes
breezier breezy brew brewed brewing brews bribe bribed bribes bribing brick bricks bride brides
bridge bridged bridges bridging bridle bridles brie brief briefed briefer briefest briefing briefs
brier briers bright brighter brim brims brine brines bring bringing brings brink briny brisk brisker
briskest brittle broad broader broadest broil broiled broiling broils broke broken broker brokers
bronco broncos bronze bronzes brooch brooches brood brooded brooding broods brook brooks broom
brooms broth brother brothers broths brought brow brown browned brownie brownies browning browns
brows browse browsed browses browsing bruise bruised bruises bruising brunch brunches brunt brush
brushed brushes brushing brutal brute brutes bubble bubbled bubbles bubbling buck bucked bucket
buckets bucking buckle buckled buckles buckling bucks bud budded buddies budding buddy budge budged
budges budget budgets budgie budgies budging buds buff buffed buffer buffers buffet buffets buffing
buffs bug bugged buggies bugging buggy bugle bugles bugs build builder builders building builds
built bulb bulbs bulge bulged bulges bulging bulk bulkier bulkiest bulky bull bulldog bulldogs
bullet bullets bullied bullies bulls bully bullying bump bumped bumper bumpers bumpier bumpiest
bumping bumps bumpy bun bunch bunched bunches bunching bundle bundled bundles bundling bung bungs
bunk bunked bunking bunks bunnies bunny buns bunting buoy buoys burden burdens bureau bureaus burger
burgers burglar burglars burial burials buried buries burlier burliest burly burn burned burner
burners burning burns burnt burp burped burping burps burr burrow burrowed burrows burrs burst
bursting bursts bury burying bus buses bush bushel bushels bushes bushier bushiest bushy busier
busiest busily business bust busted busting busts busy but butcher butchers butler butlers butt
butted butter buttered butters butting button buttoned buttons butts buy buyer buyers buying buys
buzz buzzard buzzards buzzed buzzes buzzing bye bypass bypasses byte bytes

cab cabbage cabbages cabin cabinet cabinets cabins cable cables cabs cacao cache caches cackle
cackled cackles cackling cacti cactus cad caddies caddy cadence cadet cadets cads cafe cafes cage
caged cages cagey caging cairn cairns cake caked cakes caking calcium calendar calf calico call
called caller callers calling calls calm calmed calmer calmest calming calmly calms calorie calories
calves cam came camel camels cameo cameos camera cameras camp campaign camped camper campers
campfire camping camps campsite campus campuses cams can canal canals canaries canary cancel
canceled cancels candid candies candle candles candy cane caned canes canine canines caning cannon
cannons cannot canny canoe canoes canon canons canopies canopy cans canteen canteens canter canters
canvas canvases canyon canyons cap capable cape caper capers capes capital capitals capped capping
caps capsule capsules captain captains captive captives captor captors capture captured captures car
caramel caramels carat carats caravan caravans carbon carbons card cardigan cardinal cards care
cared career careers careful carer carers cares caress caressed caresses cargo cargoes caring
carnage carnival carol carols carp carpet carpets carps carriage carried carrier carriers carries
carrot carrots carry carrying cars cart carted cartel cartels carting carton cartons cartoon
cartoons carts carve carved carver carvers carves carving cascade cascades case cases cash cashed
cashes cashew cashews cashier cashiers cashing casino casinos cask casket caskets casks cassette
cast caste castes casting castle castles casts casual cat catch catches catchier catching catchy
category cater catered caterer caterers catering caters catkin catkins catnip cats cattle catty
caught cause caused causes causing
caution cave caved cavern caverns caves caviar caving cavities cavity cease ceased ceases ceasing
cedar cedars cede ceded cedes ceding ceiling ceilings celery cell cellar cellars cello cellos cells
cement cements censor censors cent center centered centers central centre centred centres centring
cents century ceramic cereal cereals ceremony certain chafe chafed chafes chaff chafing chain
chained chaining chains chair chaired chairing chairs chalet chalets chalk chalked chalking chalks
chalky chamber chambers champ champion champs chance chanced chances chancing change changed changes
changing channel channels chant chanted chanting chants chaos chaotic chap chapel chapels chaps
chapter chapters char charcoal chard charge charged charger chargers charges charging chariot
chariots charity charm charmed charming charms chart charted charter charters charting charts chase
chased chases chasing chasm chasms chaste chat chats chatted chatter chattier chatting chatty cheap
cheaper cheapest cheat cheated cheating cheats check checked checking checks cheek cheekier cheeks
cheeky cheer cheered cheerful cheerier cheering cheers cheery cheese cheeses cheetah cheetahs chef
chefs chemist chemists cheque cheques cherish cherries cherry cherub cherubs chess chest chestnut
chests chew chewed chewier chewiest chewing chews chewy chic chick chicken chickens chicks chide
chided chides chiding chief chiefs child children chili chill chilled chilli chillier chilling
chills chilly chime chimed chimes chiming chimney chimneys chimp chimps chin china chins chip
chipmunk chipped chipping chips chirp chirped chirping chirps chisel chisels chive chives choice
choices choir choirs choke choked chokes choking chomp chomped chomping chomps choose chooses
choosing chop chopped chopping chops chord chords chore chores chorus choruses chose chosen chrome
chubbier chubby chuck chucked chucking chucks chug chugged chugging chugs chum chums chunk chunkier
chunks chunky church churches churn churned churning churns chute chutes chutney cicada cicadas
cider ciders cigar cigars cinder cinders cinema cinemas cinnamon cipher ciphers circle circled
circles circling circuit circuits circular circus circuses cistern cisterns citadel citadels cite
cited cites cities citing citizen citizens citric citrus city civic civil clack clad claim claimed
claiming claims clam clammy clamp clamped clamping clamps clams clan clang clanged clanging clangs
clank clanked clanking clanks clans clap clapped clapping claps clarity clash clashed clashes
clashing clasp clasped clasping clasps class classed classes classic classics classier classify
classing classy clatter clause clauses claw clawed clawing claws clay clean cleaned cleaner cleaners
cleanest cleaning cleans cleanse clear cleared clearer clearest clearing clearly clears cleat cleats
cleave clef clefs cleft clefts clench clenched clenches cleric clerics clerk clerks clever click
clicked clicking clicks client clients cliff cliffs climate climates climb climbed climber climbers
climbing climbs clinch cling clinging clings clinic clinics clink clinked clinking clinks clip
clipped clipper clippers clipping clips clique cliques cloak cloaked cloaking cloaks clock clocked
clocking clocks clod clods clog clogged clogging clogs clone cloned clones cloning close closed
closely closer closes closest closet closets closing clot cloth clothe clothed clothes clothing
cloths clots clotted clotting cloud clouded cloudier clouding clouds cloudy clout clouts clove
clover clovers cloves clown clowned clowning clowns club clubbed clubbing clubs cluck clucked
clucking clucks clue clues clump clumped clumping clumps clumsier clumsy clung clunk cluster
clusters clutch clutched clutches clutter coach coached coaches coaching coal coals coarse coarser
coarsest coast coasted coaster coasters coasting coasts coat coated coating coats coax coaxed coaxes
coaxing cob cobalt cobble cobbles cobra cobras cobs cobweb cobwebs cockle cockles cocoa coconut
coconuts cocoon cocoons cod coda codas code coded coder coders codes coding cods coffee coffees
coffer coffers coffin coffins cog cogent cogs coil coiled coiling coils coin coined coining coins
coke cokes cola colas cold colder coldest coldly collapse collar collars collect collects college
colleges collie collies colon colonel colonels colonies colons colony color colored colorful
coloring colors colour coloured colours colt colts column columns coma comas comb combed combine
combined combines combing combo combos combs come comedies comedy comely comes comet comets comfier
comfiest comfort comforts comfy comic comical comics coming comma command commands commas comment
comments commit commits common commonly commute commuted commutes compact company compare compared
compares compass compete competed competes compile compiled compiles complete complex complied
complies comply compose composed composer composes compost compound compress compute computed
computer computes comrade comrades con conceal conceals concept concepts concern concerns concert
concerts conch conches concise conclude concrete concur condo condor condors condos conduct conducts
cone cones confess confirm confirms conflict conform conforms confuse confused confuses conga congas
conifer conifers conker conkers connect connects conquer conquers cons consent consents consider
consist consists console consoled consoles constant consul consuls consult consults consume consumed
consumes contact contacts contain contains content contents contest contests context contexts
continue contract contrary control controls convent convents convert converts convey conveyed
conveys convince convoy convoys coo cooed cooing cook cooked cooker cookers cookie cookies cooking
cooks cool cooled cooler coolers coolest cooling coolly cools coop coops coos coot coots cop cope
coped copes copied copies coping copper coppers cops copse copses copy copying coral corals cord
cordial cordon cordons cords core cores corgi corgis cork corked corking corks corn corner cornered
corners cornet cornets cornier corniest corns corny corona coronas corps corpse corral corrals
correct corset corsets cosier cosiest cosmic cosmos cost costed costing costly costs costume
costumes cosy cot cots cottage cottages cotton cottons couch couches cougar cougars cough coughed
coughing coughs could council councils count counted counter counters counties counting country
counts county coup coupe coupes couple coupled couples coupling coupon coupons coups courage courier
couriers course coursed courses coursing court courted courting courts cousin cousins cove coven
covens cover covered covering covers covert coves covet coveted coveting covets cow coward cowards
cowboy cowboys cower cowered cowering cowers cowl cowls cows coy coyly coyote coyotes cozier coziest
cozy crab crabs crack cracked cracker crackers cracking crackle cracks cradle cradled cradles
cradling craft crafted craftier crafting crafts crafty crag crags cram crammed cramming cramp
cramped cramping cramps crams crane craned cranes craning crank cranked crankier cranking cranks
cranky crash crashed crashes crashing crass crate crater craters crates crave craved craves craving
crawl crawled crawling crawls crayon crayons craze crazes crazier craziest crazy creak creaked
creakier creaking creaks creaky cream creamed creamier creaming creams creamy crease creased creases
creasing create created creates creating creation creator creators creature credit credited credits
credo creed creeds creek creeks creel creels creep creepier creeping creeps creepy crepe crepes
crept crescent cress crest crested cresting crests crevice crevices crew crews crib cribs cricket
crickets cried cries crime crimes crimp crimped crimping crimps crimson cringe cringed cringes
cringing crinkle crisp crisper crispest crisps critic critics critter critters croak croaked
croaking croaks crock crocks crocus crocuses croft crofts crone crones cronies crony crook crooks
croon crooned crooning croons crop cropped cropping crops croquet cross crossed crosser crosses
crossest crossing crouch crouched crouches crouton croutons crow crowd crowded crowding crowds
crowed crowing crown crowned crowning crowns crows crucial crude cruder crudest cruel crueler
cruelest cruise cruised cruiser cruisers cruises cruising crumb crumble crumbled crumbles crumbs
crumpet crumpets crunch crunched crunches crusade crusades crush crushed crushes crushing crust
crustier crusts crusty crutch crutches crux cry crying crypt crypts crystal crystals cub cube cubes
cubic cubs cuckoo cuckoos cucumber cud cuddle cuddled cuddles cuddling cuddly cue cued cues cuff
cuffs cuing cull culled culling culls culprit culprits cult cults culture cultures cumin cunning cup
cupboard cupcake cupcakes cupid cupped cupping cups cur curate curates curator curators curb curbed
curbing curbs curd curdle curdled curdles curdling curds cure cured cures curfew curfews curing
curio curios curious curl curled curler curlers curlew curlews curlier curliest curling curls curly
currant currants current currents curries curry curs curse cursed curses cursing cursive cursor
cursors curt curtain curtains curve curved curves curving cushion cushions cushy cusp cusps custard
custards custom customer customs cut cute cuter cutest cutlet cutlets cuts cutter cutters cutting
cyan cycle cycled cycles cycling cyclist cyclists cyclone cyclones cygnet cygnets cymbal cymbals
cynic cynics cyst cysts

dab dabbed dabbing dabble dabbled dabbles dabbling dabs dace daces dad daddies daddy dads daffodil
daft dafter daftest dagger daggers dahlia dahlias daily daintier dainty dairies dairy dais daisies
daisy dale dales dally dam damage damaged damages damaging dame dames dammed damming damp dampen
dampened dampens damper dampest dams damsel damsels damson damsons dance danced dancer dancers
dances dancing dandies dandy danger dangers dangle dangled dangles dangling dank danker dankest
dapper dappled dare dared dares daring dark darken darkened darkens darker darkest darkness darling
darlings darn darned darning darns dart darted darting darts dash dashed dashes dashing data date
dated dates dating daub daubed daubing daubs daughter daunt daunted daunting daunts dawdle dawdled
dawdles dawdling dawn dawned dawning dawns day daybreak daylight days daytime daze dazed dazes
dazing dazzle dazzled dazzles dazzling deacon deacons dead deadly deaf deafer deafest deal dealer
dealers dealing deals dealt dean deans dear dearer dearest dearly dears dearth death deaths debate
debated debates debating debit debits debris debt debtor debtors debts debut debuts decade decades
decaf decal decals decay decayed decaying decays deceit decent decide decided decides deciding
decision deck decked decking decks declare declared declares decline declined declines decode
decoded decodes decoding decor decorate decoy decoys decrease decree decrees dedicate deed deeds
deem deemed deeming deems deep deepen deepened deepens deeper deepest deeply deer deface defaced
defaces defacing default defaults defeat defeated defeats defect defects defend defended defends
defer defers defiant defied defies define defined defines defining deflate deflated deflates deft
defter deftest deftly defy defying degree degrees deign deities deity delay delayed delaying delays
delete deleted deletes deleting deli delicate delight delights delis deliver delivers delivery dell
dells delta deltas deluge deluges deluxe delve delved delves delving demand demanded demands demise
demo demon demons demos demure den denial denials denied denies denim denims denote denoted denotes
denoting dens dense denser densest dent dental dented denting dentist dentists dents deny denying
depart departed departs depend depended depends depict depicted depicts deploy deployed deploys
deposit deposits depot depots deprive deprived deprives depth depths deputies deputy derail derailed
derails derbies derby deride derided derides deriding derive derived derives deriving descend
descends describe desert deserted deserts deserve deserved deserves design designed designer designs
desire desired desires desiring desk desks despite despot despots dessert desserts destiny destroy
destroys detach detached detaches detail detailed details detain detained detains detect detected
detects deter deters detest detested detests detour detours deuce deuces develop develops device
devices devil devils devise devised devises devising devoid devote devoted devotes devoting devour
devoured devours devout dew dewier dewiest dewy diadem diadems diagnose diagram diagrams dial
dialect dialects dialed dialing dials diamond diamonds diaper diapers diaries diary dice diced dices
dicing did die died dies diet dieted dieting diets differ differed differs dig digest digested
digests digger diggers digging digit digital digits dignity digs dike dikes dilate dilated dilates
dilating dill dilute diluted dilutes diluting dim dime dimes dimly dimmed dimmer dimmest dimming
dimple dimples dims din dine dined diner diners dines ding dinghies dinghy dingier dingiest dingy
dining dinner dinners dinosaur dins dint diode diodes dip diploma diplomas dipped dipper dippers
dipping dips dire direct directed directly director directs direr direst dirge dirges dirt dirtier
dirtiest dirty disable disabled disables disagree disarm disarmed disarms disaster disc discard
discards disco discos discover discs discuss disease diseases disguise dish dished dishes dishing
disk disks dislike disliked dislikes dismal dismay dismayed dismays dismiss dispatch display
displays dispute disputes dissolve distance distant distinct distort distract distress district
disturb disturbs ditch ditched ditches ditching dither dithered dithers ditto ditty diva divan
divans divas dive dived diver divers divert diverted diverts dives divide divided divides dividing
divine diviner diviners diving division divot divots dizzier dizziest dizzy doc docile dock docked
docking docks docs doctor doctors document dodge dodged dodges dodging dodo dodos doe doer doers
does doff doffed doffing doffs dog dogged dogma dogmas dogs doilies doily doing dole doled doles
doling doll dollar dollars dollies dollop dollops dolls dolly dolphin dolphins dolt dolts domain
domains dome domes dominate don donate donated donates donating done donkey donkeys donned donning
donor donors dons donut donuts doodle doodled doodles doodling doom doomed dooming dooms door
doorbell doorknob doormat doormats doors doorstep doorway doorways dope dopes dopey dork dorks dorm
dormant dormice dormouse dorms dorsal dose dosed doses dosing dot dote doted dotes doth doting dots
dotted dottier dottiest dotting dotty double doubled doubles doubling doubt doubted doubting doubts
dough dour douse doused douses dousing dove doves dowdy dowel dowels down downed downhill downing
download downpour downs downy dowries dowry dowse dowsed dowses dowsing doze dozed dozen dozens
dozes dozing dozy drab drabber drabbest draft drafted drafting drafts drag dragged dragging dragon
dragons drags drain drained draining drains drake drakes dram drama dramas drams drank drape draped
draper drapers drapes draping drastic draw drawer drawers drawing drawl drawn draws dread dreaded
dreadful dreading dreads dream dreamed dreamer dreamers dreamier dreaming dreams dreamt dreamy
drearier dreary dredge dredged dredges dredging dregs drench drenched drenches dress dressed dresser
dressers dresses dressing drew dried drier driers dries driest drift drifted drifter drifters
drifting drifts drill drilled drilling drills drily drink drinking drinks drip dripped dripping
drips drive drivel driven driver drivers drives driving drizzle drizzles droll droller drollest
drone droned drones droning drool drooled drooling drools droop drooped drooping droops drop droplet
droplets dropped dropping drops dross drought droughts drove droves drown drowned drowning drowns
drowse drowsed drowses drowsier drowsing drowsy drug drugged drugging drugs druid druids drum
drummed drummer drummers drumming drums drunk dry dryer dryers drying dual dub dubbed dubbing dubs
duchess duck ducked ducking duckling ducks duct ducts dud dude dudes duds due duel dueled dueling
duels dues duet duets duffel duffels dugout dugouts duke dukes dull dulled duller dullest dulling
dulls duly dumb dumber dumbest dummies dummy dump dumped dumping dumpling dumps dunce dunces dune
dunes dung dungeon dungeons dunk dunked dunking dunks duo duos dupe duped dupes duping durable
duration during dusk duskier duskiest dusky dust dusted duster dusters dustier dustiest dusting
dusts dusty duties duty duvet duvets dwarf dwarfs dweeb dweebs dwell dwelling dwells dwelt dye dyed
dyeing dyes dying dynamic dynamo dynamos

each eager eagle eagles ear earful earl earlier earliest earls early earn earned earner earners
earnest earning earns earring earrings ears earshot earth earthen earthier earths earthy earwig
earwigs ease eased easel easels eases easier easiest easily easing east eastern easy eat eaten eater
eaters eating eats eaves ebb ebbed ebbing ebbs ebony echo echoed echoes echoing eclair eclairs
eclipse eclipses eddies eddy edge edged edges edgier edgiest edging edgy edible edict edicts edit
edited editing edition editions editor editors edits educate educated educates eel eels eerie eerier
eeriest eerily effect effects effort efforts egg eggs ego egos egret egrets eider eiders eight
eighth eighths eights eighty either eject ejected ejecting ejects eke eked elapse elapsed elapses
elapsing elastic elate elated elates elating elbow elbows elder elderly elders eldest elect elected
electing election elects elegant elegy element elements elephant elevate elevated elevates eleven
elevens elf elfin elicit elite elites elixir elk elks elm elms elope eloped elopes eloping else
elude eluded eludes eluding elusive elves email emails embark embarked embarks embed embeds ember
embers emblem emblems embrace embryo embryos emerald emeralds emerge emerged emerges emerging
emigrant eminent emir emirs emit emits emote emotion emotions emperor emperors empire empires employ
employed employs emptied emptier empties emptiest empty emptying emu emus enable enabled enables
enabling enact enacted enacting enacts enamel enamels enclose enclosed encloses encode encoded
encodes encoding encore encores end endear ended ending endless endorse endorsed endorses endow ends
endure endured endures enduring enemies enemy energies energy enforce enforced enforces engage
engaged engages engaging engine engineer engines enigma enigmas enjoy enjoyed enjoying enjoys
enlarge enlarged enlarges enlist enlisted enlists ennui enormous enough enrage enraged enrages
enraging enrich enriched enriches enrol ensue ensued ensues ensuing ensure ensured ensures ensuring
entail entangle enter entered entering enters entice enticed entices enticing entire entirely
entities entitle entity entrance entrant entrants entree entrees entries entrust entrusts entry
envelop envelope envelops envied envies envious envoy envoys envy envying enzyme enzymes eon eons
epic epics episode episodes epoch epochs equal equaled equaling equally equals equate equated
equates equating equation equine equip equips equity era eras erase erased eraser erasers erases
erasing ere erect erected erecting erects erg ergs ermine ermines erode eroded erodes eroding err
errand errands erratic erred erring error errors errs erst erupt erupted erupting erupts escape
escaped escapes escaping escort escorted escorts essay essays estate estates ester estimate estuary
etch etched etches etching eternal ether ethic ethics ethos euro euros evade evaded evades evading
evaluate eve even evened evening evenings evenly evens event events ever every everyone eves evict
evicted evicting evicts evidence evident evil evils evoke evoked evokes evoking evolve evolved
evolves evolving ewe ewer ewers ewes exact exactly exalt exalted exalting exalts exam examine
examined examines example examples exams exceed exceeded exceeds excel excels except excess exchange
excite excited excites exciting exclude excluded excludes excuse excused excuses excusing execute
executed executes exempt exercise exert exerted exerting exerts exhale exhaled exhales exhaling
exile exiled exiles exiling exist existed existing exists exit exited exiting exits exotic expand
expanded expands expect expected expects expel expels expense expert experts expire expired expires
expiring explain explains explode exploded explodes explore explored explorer explores export
exported exports expose exposed exposes exposing express extend extended extends extent extents
external extinct extol extra extract extracts extras extreme extremes exude exuded exudes exuding
exult eye eyebrow eyebrows eyed eyeing eyelash eyelet eyelets eyelid eyelids eyes eyrie eyries

fable fables fabric fabrics fabulous facade facades face faced faces facet facets facial facility
facing fact factor factors factory facts fad fade faded fades fading fads fail failed failing fails
failure failures fain faint fainted fainter faintest fainting faints fair fairer fairest fairies
fairly fairs fairy faith faiths fake faked fakes faking falcon falcons fall fallen falling fallow
falls false falser falsest falter faltered falters fame famed familiar families family famine
famines famous fan fancied fancier fancies fanciest fancy fancying fang fangs fanned fanning fans
fantasy far farce farces fare fares farewell farm farmed farmer farmers farming farms farther
fashion fashions fast fasted fasten fastened fastens faster fastest fasting fasts fat fatal fate
fates father fathers fathom fathoms fatigue fats fatten fattened fattens fatter fattest fatty faucet
faucets fault faulted faulting faults faun fauna fauns favor favored favoring favorite favors favour
favoured favours fawn fawned fawning fawns fax faxes faze fazed fazes fazing fear feared fearful
fearing fearless fears feast feasted feasting feasts feat feather feathers feats feature features
fed federal fee feeble feebler feeblest feed feeder feeders feeding feeds feel feeler feelers
feeling feels fees feet feign feigned feigning feigns feint feints feisty feline felines fell felled
felling fellow fellows fells felon felons felt female females fen fence fenced fences fencing fend
fended fender fenders fending fends fennel fens feral fern ferns ferret ferrets ferried ferries
ferry ferrying fertile fervent fester festered festers festival festive feta fetch fetched fetches
fetching fete fetes fetid feud feuds fever fevers few fewer fewest fez fiance fiances fib fibbed
fibbing fiber fibers fibre fibres fibs fickle fiction fictions fiddle fiddled fiddles fiddling
fidget fidgeted fidgets field fielded fielding fields fiend fiends fierce fiercer fiercest fierier
fieriest fiery fiesta fiestas fife fifes fifteen fifth fifths fifties fifty fig fight fighter
fighters fighting fights figs figure figured figures figuring file filed files filing fill filled
filler fillers fillet fillets fillies filling fills filly film filmed filming films filmy filter
filtered filters filth filthier filthy fin final finale finales finally finals finance finch finches
find finder finders finding finds fine fined finely finer finery fines finesse finest finger
fingered fingers fining finish finished finishes finite fins fir fire fired firefly fires fireside
firewood firework firing firm firmed firmer firmest firming firmly firms firs first fiscal fish
fished fisher fishers fishes fishier fishiest fishing fishy fist fists fit fitful fitness fits
fitted fitter fittest fitting five fives fix fixed fixes fixing fixture fixtures fizz fizzed fizzes
fizzier fizziest fizzing fizzle fizzled fizzles fizzling fizzy fjord fjords flab flag flagged
flagging flagon flagons flags flail flailed flailing flails flair flairs flake flaked flakes flakier
flakiest flaking flaky flame flamed flames flaming flamingo flan flange flanges flank flanked
flanking flanks flannel flannels flans flap flapped flapping flaps flare flared flares flaring flash
flashed flashes flashier flashing flashy flask flasks flat flatly flats flatten flattens flatter
flatters flattest flaunt flaunted flaunts flavor flavored flavors flavour flavours flaw flaws flax
flaxen flea fleas fleck flecks fled flee fleece fleeced fleeces fleecing fleeing flees fleet fleets
flesh flew flex flexed flexes flexing flick flicked flicker flicking flicks flier fliers flies
flight flights flimsier flimsy flinch flinched flinches fling flinging flings flint flints flip
flipped flipper flippers flipping flips flirt flirted flirting flirts flit flits flitted flitting
float floated floating floats flock flocked flocking flocks floe floes flog flogged flogging flogs
flood flooded flooding floods floor floored flooring floors flop flopped floppier flopping floppy
flops flora floral florist florists floss flossed flosses flossing flour floured flouring flourish
flours flout flouted flouting flouts flow flowed flower flowered flowers flowing flown flows flu
flue fluent flues fluff fluffed fluffier fluffing fluffs fluffy fluid fluids fluke flukes flume
flumes flung flurries flurry flush flushed flushes flushing flute flutes flutter flutters flux fly
flyer flyers flying foal foals foam foamed foamier foamiest foaming foams foamy fob fobs focal focus
focused focuses focusing fodder foe foes fog fogged foggier foggiest fogging foggy fogs foil foiled
foiling foils foist fold folded folder folders folding folds foliage folio folios folk folks follies
follow followed follows folly fond fonder fondest fondly fondue font fonts food foods fool fooled
fooling foolish fools foot football footpath footstep fop fops for forage foraged forages foraging
foray forays forbade forbid force forced forces forcing ford forded fording fords fore forecast
foreign forest forests forever forgave forge forged forges forget forgets forging forgive forgives
forgo forgot fork forked forking forks forlorn form formal format formats formed former forming
forms formula formulas forsake forsakes fort forte fortes forth forties fortress forts fortune
fortunes forty forum forums forward fossil fossils foster fostered fosters fought foul fouled fouler
foulest fouling fouls found founded founding founds fount fountain founts four fours fourth fourths
fowl fowls fox foxes foxglove foxier foxiest foxy foyer foyers fraction fragile fragment frail
frailer frailest frame framed frames framing frank franker frankest frantic fraud frauds fray frayed
fraying frays freak freaks freckle freckles free freed freedom freeing freely freer frees freest
freeze freezer freezers freezes freezing freight freights frenzy frequent fresco frescos fresh
fresher freshest fret frets fretted fretting friar friars fridge fridges fried friend friendly
friends fries frieze friezes frigate frigates fright frighten frights frigid frill frillier frills
frilly fringe fringes frisk frisked friskier frisking frisks frisky fritter fritters frizz fro frock
frocks frog frogs frolic frolics from frond fronds front frontal fronts frost frosted frostier
frosting frosts frosty froth frothed frothier frothing froths frothy frown frowned frowning frowns
froze frozen frugal fruit fruitier fruits fruity fry fryer fryers frying fudge fudged fudges fudging
fuel fueled fueling fuels fugue fugues full fuller fullest fully fumble fumbled fumbles fumbling
fume fumed fumes fuming fun function fund funded funding funds fungal fungi fungus funk funkier
funkiest funky funnel funnels funnier funniest funny fur furies furious furl furled furling furls
furnace furnaces furnish furrier furriest furrow furrows furry furs further furtive fury furze fuse
fused fuses fusing fusion fuss fussed fusses fussier fussiest fussing fussy fusty futile future
futures fuzzier fuzziest fuzzy

gab gable gables gadget gadgets gaffe gaffes gag gagged gagging gags gaily gain gained gainful
gaining gains gait gaiter gaiters gaits gal gala galas galaxies galaxy gale gales gall gallant
gallery galley galleys gallon gallons gallop galloped gallops galls galore gals gambit gambits
gamble gambled gambles gambling game gamed gamer gamers games gaming gamma gamut gander ganders gang
gangs gannet gannets gap gape gaped gapes gaping gaps gar garage garages garb garbage garden
gardened gardener gardens gargle gargled gargles gargling garish garland garlands garlic garment
garments garnet garnets garret garrets gars garter garters gas gases gash gashed gashes gashing
gasket gaskets gasp gasped gasping gasps gassy gate gateau gateaus gates gateway gateways gather
gathered gathers gator gators gaudier gaudiest gaudy gauge gauged gauges gauging gaunt gaunter
gauntest gauze gave gavel gavels gawk gawked gawking gawks gawky gay gaze gazebo gazebos gazed
gazelle gazelles gazes gazing gear geared gearing gears gecko geckos gee geek geeks geese gel
gelatin gelled gelling gels gem gems gender genders gene general generals generate generic generous
genes genetic genial genie genies genius geniuses genre genres gent genteel gentle gentler gentlest
gently gentry gents genuine genus gerbil gerbils germ germs gesture gestures get gets getting geyser
geysers ghastly ghost ghostly ghosts ghoul ghouls giant giants gibbon gibbons giddier giddiest giddy
gift gifted gifting gifts gig giggle giggled giggles giggling gigs gild gilded gilding gilds gill
gills gilt gin ginger gins giraffe giraffes gird girder girders girdle girdles girds girl girls
girth girths gist give given giver givers gives giving glacier glaciers glad gladder gladdest glade
glades gladly glamor glamour glance glanced glances glancing gland glands glare glared glares
glaring glass glasses glassier glassy glaze glazed glazes glazing gleam gleamed gleaming gleams
glean gleaned gleaning gleans glee gleeful glen glens glib glide glided glider gliders glides
gliding glimmer glimmers glimpse glimpsed glimpses glint glinted glinting glints glisten glistens
glitch glitches glitter glitters glitz gloat gloated gloating gloats glob global globe globes globs
gloom gloomier gloomy glories glory gloss glossed glosses glossier glossing glossy glove gloves glow
glowed glowing glows glue glued glues gluey gluing glum glummer glummest glut gluten gluts glyph
glyphs gnarl gnarled gnarly gnash gnashed gnashes gnashing gnat gnats gnaw gnawed gnawing gnaws
gnome gnomes gnu gnus goad goaded goading goads goal goalie goalies goals goat goatee goatees goats
gobble gobbled gobbles gobbling goblet goblets goblin goblins god goddess godly gods goer goers goes
goggle goggles going gold golden goldfish golf golfed golfer golfers golfing golfs golly gondola
gondolas gone goner gong gongs goo good goodbye goodly goods gooey goof goofier goofiest goofy goon
goons goose gopher gophers gore gorge gorged gorgeous gorges gorging gorier goriest gorilla gorillas
gorse gory gosh gosling goslings gospel gospels gossip gossiped gossips got gothic gotten gouge
gouged gouges gouging gourd gourds gout govern governed governor governs gown gowns grab grabbed
grabbing grabs grace graced graceful graces gracing grade graded grader graders grades grading
gradual graft grafted grafting grafts grail grails grain grainier grains grainy gram grammar grams
gran granary grand grander grandest grandma grandmas grandpa grandpas granite grannies granny
granola grans grant granted granting grants granule granules grape grapes graph graphic graphs grasp
grasped grasping grasps grass grasses grassier grassy grate grated grateful grater graters grates
grating gratis grave gravel graver graves gravest gravies gravity gravy gray grayer grayest graze
grazed grazes grazing grease greased greases greasier greasing greasy great greater greatest greatly
grebe grebes greed greedier greedy green greener greenest greens greet greeted greeting greets
gremlin gremlins grenade grenades grew grey greyer greyest grid griddle griddles grids grief grieve
grieved grieves grieving griffin griffins grill grille grilled grilles grilling grills grim grime
grimier grimiest grimly grimmer grimmest grimy grin grind grinder grinders grinding grinds grinned
grinning grins grip gripe griped gripes griping gripped gripping grips grisly grist gristle grit
grits gritted grittier gritting gritty groan groaned groaning groans grocer grocers grog groggier
groggy groin groins groom groomed grooming grooms groove grooves groovier groovy grope groped gropes
groping gross grosser grossest grotto grottos grouch grouches ground grounded grounds group grouped
grouping groups grouse groused grouses grousing grout grove groves grow grower growers growing growl
growled growling growls grown grows growth growths grub grubbier grubby grubs grudge grudges gruel
gruff gruffer gruffest grumble grumbled grumbles grumpier grumpy grunt grunted grunting grunts guard
guarded guardian guarding guards guava guess guessed guesses guessing guest guests guff guide guided
guides guiding guild guilds guile guilt guilty guise guises guitar guitars gulch gulches gulf gulfs
gull gullet gullets gullies gulls gully gulp gulped gulping gulps gum gumbo gummy gums gun gunk
gunner gunners guns guppies guppy gurgle gurgled gurgles gurgling guru gurus gush gushed gushes
gushing gust gusted gustier gustiest gusting gusto gusts gusty gut guts gutsy gutted gutter gutters
gutting guy guys guzzle guzzled guzzles guzzling gym gymnast gymnasts gyms

habit habitat habitats habits hack hacked hacker hackers hacking hacks had haddock hag haggle
haggled haggles haggling hags haiku haikus hail hailed hailing hails hair haircut haircuts hairier
hairiest hairs hairy hake hakes hale half halibut hall hallo halls hallway hallways halo halos halt
halted halter halters halting halts halve halved halves halving ham hamlet hamlets hammer hammered
hammers hammock hammocks hamper hampered hampers hams hamster hamsters hand handbag handbags handed
handful handfuls handier handiest handing handle handled handles handling handrail hands handsome
handy hang hangar hangars hanged hanger hangers hanging hangs hankies hanky hapless happen happened
happens happier happiest happily happy harbor harbors harbour harbours hard harden hardened hardens
harder hardest hardier hardiest hardly hardy hare hared hares haring hark harm harmed harmful
harming harmless harmony harms harness harp harped harpies harping harpoon harpoons harps harpy
harrier harriers harsh harsher harshest hart harts harvest harvests has hash hashes hasp hasps
hassle haste hasten hastened hastens hastier hastiest hasty hat hatch hatched hatches hatchet
hatchets hatching hate hated hateful hater haters hates hath hating hatred hats haughty haul hauled
hauling hauls haunch haunches haunt haunted haunting haunts have haven havens having havoc hawk
hawked hawking hawks hawthorn hay haywire hazard hazards haze hazel hazels hazes hazier haziest hazy
head headed header headers headier headiest heading headland heads headway heady heal healed healer
healers healing heals health healthy heap heaped heaping heaps hear heard hearing hears heart hearth
hearths heartier hearts hearty heat heated heater heaters heath heathen heather heathers heaths
heating heats heatwave heave heaved heaven heavens heaves heavier heaviest heavily heaving heavy
heck heckle heckled heckles heckling hectic hedge hedged hedgehog hedgerow hedges hedging heed
heeded heeding heeds heel heeled heeling heels heft heftier heftiest hefty heifer heifers height
heights heir heirs heist heists held helium helix hell hello helm helmet helmets helms help helped
helper helpers helpful helping helpless helps hem hemmed hemming hemp hems hen hence henna hens her
herald heralded heralds herb herbal herbs herd herded herding herds here hereby herein heresy hermit
hermits hero heroes heroic heroine heroines heron herons herring herrings hers herself hew hewed
hewing hews hex hexagon hexagons hexes hey heyday hiatus hiccup hiccups hid hidden hide hideous
hideout hideouts hides hiding high higher highest highly highway highways hijack hijacked hijacks
hike hiked hiker hikers hikes hiking hill hillier hilliest hillock hillocks hills hillside hilltop
hilltops hilly hilt hilts him himself hind hinder hindered hinders hinds hinge hinged hinges hinging
hint hinted hinting hints hip hippie hippies hippo hippos hips hire hired hires hiring his hiss
hissed hisses hissing history hit hitch hitched hitches hitching hither hits hitter hitters hitting
hive hives hoar hoard hoarded hoarding hoards hoarse hoarser hoarsest hoary hoax hoaxed hoaxes
hoaxing hob hobbies hobble hobbled hobbles hobbling hobby hobo hobos hobs hock hockey hocks hod hods
hoe hoed hoeing hoes hog hogged hogging hogs hoist hoisted hoisting hoists hold holder holders
holding holds hole holed holes holiday holidays holier holiest holing holistic holler hollered
hollers hollies hollow hollowed hollows holly holster holsters holy homage home homelier homely
homes homeward homey hone honed hones honest honesty honey honeys honing honk honked honking honks
honor honored honoring honors honour honoured honours hood hoodie hoodies hoods hoof hoofs hook
hooked hooking hooks hoop hoops hooray hoot hooted hooter hooters hooting hoots hooves hop hope
hoped hopeful hopes hoping hopped hopper hoppers hopping hops horde hordes horizon horizons horn
hornet hornets horns horrible horrid horror horrors horse horses hose hosed hoses hosing hospice
hospices hospital host hosted hostel hostels hostile hosting hosts hot hotel hotels hotly hotter
hottest hound hounded hounding hounds hour hourly hours house housed houses housing hovel hovels
hover hovered hovering hovers how howdy however howl howled howling howls hub hubbub hubris hubs
huddle huddled huddles huddling hue hues huff huffed huffing huffs hug huge hugely huger hugest
hugged hugging hugs hulk hulks hull hullo hulls hum human humane humans humble humbled humbler
humbles humblest humbling humbly humbug humbugs humdrum humid hummed humming hummus humor humored
humoring humors humour humours hump humps hums humus hunch hunched hunches hunching hundred hundreds
hung hunger hungers hungrier hungry hunk hunks hunt hunted hunter hunters hunting hunts hurdle
hurdled hurdles hurdling hurl hurled hurling hurls hurrah hurray hurried hurries hurry hurrying hurt
hurting hurtle hurtled hurtles hurtling hurts husband husbands hush hushed hushes hushing husk
huskies husks husky hustle hustled hustles hustling hut hutch hutches huts hybrid hybrids hydra
hydras hydro hyena hyenas hygiene hymn hymns hype hyper hyphen hyphens

ibex ibexes ice iceberg icebergs iced ices icicle icicles icier iciest icily icing icings icky icon
icons icy idea ideal ideally ideals ideas identify identity idiom idioms idiot idiots idle idled
idler idlers idles idlest idling idly idol idols idyll idyllic idylls iffy igloo igloos ignite
ignited ignites igniting ignore ignored ignores ignoring iguana iguanas ilk ill illegal illness
image images imagine imagined imagines imbue imitate imitated imitates immense immune imp impact
impacts impair impaired impairs impala impalas impart imparted imparts impede impeded impedes
impeding impel impish implied implies imply implying import imported imports impose imposed imposes
imposing impress imprison improve improved improves imps impulse impulses impure inane inborn
incense inch inches incite incited incites inciting incline inclines include included includes
income incomes increase incur incurs indeed indent indented indents index indexes indicate indigo
indoor indoors induce induced induces inducing industry inept inert inertia inertial infamy infant
infants infect infected infects infer inferno infernos infers infinite infirm inflate inflated
inflates influx info inform informed informs ingot ingots inhale inhaled inhales inhaling inherit
inherits inhuman initial initials initiate inject injected injects injure injured injures injuries
injuring injury ink inked inkier inkiest inking inkling inks inky inland inlay inlays inlet inlets
inmate inmates inn innate inner innings innocent inns input inputs inquire inquired inquires inroad
insane insect insects insert inserted inserts inset insets inside insides insight insights insist
insisted insists insofar insole insoles inspect inspects inspire inspired inspires install installs
instance instant instants instead instep insteps instruct insular insult insulted insults insure
insured insures insuring intact intake intakes integer intend intended intends intense intent
intents inter interact interest interim interior intern internal interns inters into intone intro
intros inure invade invaded invades invading invalid invent invented inventor invents inverse invert
inverted inverts invest invested invests invite invited invites inviting invoice invoices invoke
invoked invokes invoking involve involved involves inward iodine ion ionic ions iota irate ire iris
irises irk irked irking irks iron ironed ironic ironies ironing irons irony irritate island islands
isle isles islet islets isolate isolated isolates issue issued issues issuing itch itched itches
itchier itchiest itching itchy item items its itself ivies ivories ivory ivy

jab jabbed jabbing jabs jack jackal jackals jackdaw jackdaws jacket jackets jacks jade jaded jades
jagged jaguar jaguars jail jailed jailer jailers jailing jails jam jamb jambs jammed jamming jams
jangle jangled jangles jangling janitor janitors jar jargon jarred jarring jars jasmine jasper jaunt
jauntier jaunts jaunty javelin javelins jaw jaws jay jays jazz jazzier jazziest jazzy jealous jeans
jeep jeeps jeer jeered jeering jeers jellies jelly jerk jerked jerkier jerkiest jerking jerks jerky
jersey jerseys jest jested jester jesters jesting jests jet jets jetted jetties jetting jetty jewel
jewels jib jibe jibes jibs jiffies jiffy jig jiggle jiggled jiggles jiggling jigs jigsaw jigsaws
jilt jilted jilting jilts jingle jingled jingles jingling jinx jinxed jinxes jinxing jitters jive
job jobs jockey jockeys jog jogged jogger joggers jogging jogs join joined joiner joiners joining
joins joint joints joist joists joke joked joker jokers jokes joking jollier jolliest jolly jolt
jolted jolting jolts jostle jostled jostles jostling jot jots jotted jotting joule joules journal
journals journey journeys joust jousted jousting jousts jovial jowl jowls joy joyful joyous joys
jubilee judge judged judges judging judo jug juggle juggled juggler jugglers juggles juggling jugs
juice juices juicier juiciest juicy julep jumble jumbled jumbles jumbling jumbo jump jumped jumper
jumpers jumpier jumpiest jumping jumps jumpy jungle jungles junior juniors juniper junipers junk
junks juries juror jurors jury just justice justly jut jute juts jutted jutting

kale kangaroo kaput karate karma kayak kayaks kazoo kazoos kebab kebabs keel keeled keeling keels
keen keener keenest keenly keep keeper keepers keeping keeps keg kegs kelp ken kennel kennels kept
kerb kerbs kernel kernels kestrel kestrels ketch ketches ketchup kettle kettles key keyboard keyed
keyhole keyholes keying keys khaki kick kicked kicking kicks kid kidded kidding kidney kidneys kids
kill killed killer killers killing kills kiln kilns kilo kilos kilt kilts kimono kimonos kin kind
kinder kindest kindle kindled kindles kindling kindly kindness kindred kinds kinetic king kingdom
kingdoms kingly kings kink kinks kinship kiosk kiosks kipper kippers kiss kissed kisses kissing kit
kitchen kitchens kite kites kith kits kitten kittens kitties kitty kiwi kiwis knack knacks knapsack
knave knaves knead kneaded kneading kneads knee kneel kneeling kneels knees knell knelt knew knife
knifed knifes knifing knight knights knit knits knitted knitting knives knob knobbly knobs knock
knocked knocking knocks knoll knolls knot knots knotted knotting knotty know knowing known knows
knuckle knuckles koala koalas koi kudos

lab label labeled labeling labels labor labored laboring labors labour laboured labours labs lace
laced laces lacier laciest lacing lack lacked lacking lacks lacy lad ladder ladders laden ladies
ladle ladled ladles ladling lads lady ladybird ladybug ladybugs lag lager lagers lagged lagging
lagoon lagoons lags laid lain lair laird lairds lairs laity lake lakes lakeside lama lamas lamb
lambs lame lament lamented laments lamer lamest lamp lamps lance lanced lancer lancers lances
lancing land landed landing landlord landmark lands lane lanes language lank lankier lankiest lanky
lantern lanterns lanyard lanyards lap lapel lapels lapped lapping laps lapse lapsed lapses lapsing
laptop laptops larch larches lard larder larders large largely larger largest lark larks larva
larvae laser lasers lash lashed lashes lashing lass lasses lasso lassos last lasted lasting lastly
lasts latch latched latches latching late lately latent later lateral latest lathe lather lathered
lathers lathes latrine latrines latte latter lattes lattice lattices laud lauded lauding lauds laugh
laughed laughing laughs launch launched launches laundry laurel laurels lava lavas lavender lavish
law lawful lawless lawn lawns laws lawyer lawyers lax lay layer layered layering layers laying
layout layouts lays laze lazed lazes lazier laziest lazily lazing lazy lea leach leached leaches
leaching lead leaden leader leaders leading leads leaf leafier leafiest leaflet leaflets leafy
league leagues leak leaked leakier leakiest leaking leaks leaky lean leaned leaner leanest leaning
leans leant leap leaped leaping leaps leapt learn learned learner learners learning learns learnt
leas lease leased leases leash leashed leashes leashing leasing least leather leathers leave leaves
leaving lecture lectured lectures led ledge ledger ledgers ledges lee leech leeches leek leeks leer
leered leering leers lees leeward leeway left leg legacies legacy legal legend legends legible
legion legions legit legs lei leis leisure lemming lemmings lemon lemonade lemons lemur lemurs lend
lender lenders lending lends length lengths lengthy lenient lens lenses lent lentil lentils leopard
leopards leotard leotards lesion lesions less lessen lessened lessens lesser lesson lessons lest let
lethal lets letter letters letting lettuce lettuces levee levees level leveled leveling levels lever
levered levering levers levies levy liable liar liars libel libels liberal liberty library lice
license licensed licenses lichen lichens lick licked licking licks lid lids lie lied liege lien
liens lies lieu life lifeboat lifelong lift lifted lifter lifters lifting lifts light lighted
lighten lightens lighter lighters lightest lighting lightly lights like liked likely liken likened
likening likens likes likewise liking lilac lilacs lilies lilt lilted lilting lilts lily limb limber
limbo limbs lime limerick limes limit limited limiting limits limo limos limp limped limper limpest
limpet limpets limpid limping limps linden lindens line lineage linear lined linen linens liner
liners lines linger lingered lingers lingo lining linings link linked linking links linnet linnets
lino linseed lint lintel lintels lion lioness lions lip lips liquid liquids liquor lisp lisped
lisping lisps lissom list listed listen listened listener listens listing lists lit liter literal
liters lithe lither lithest litre litres litter littered litters little live lived livelier lively
liven livened livening livens liver livers livery lives livid living lizard lizards llama llamas
load loaded loader loaders loading loads loaf loafed loafing loafs loam loamy loan loaned loaning
loans loath loathe loathed loathes loathing loaves lob lobbed lobbied lobbies lobbing lobby lobbying
lobe lobes lobs lobster lobsters local locale locales locally locals locate located locates locating
location loch lochs lock locked locker lockers locket lockets locking locks locust locusts lode
lodes lodge lodged lodger lodgers lodges lodging loft loftier loftiest lofts lofty log logged logger
loggers logging logic logical logo logos logs loin loins loiter loitered loiters loll lolled lollies
lolling lollipop lolls lolly lone lonelier lonely loner loners long longed longer longest longing
longs loo look looked looking lookout lookouts looks loom loomed looming looms loon loons loop
looped looping loops loopy loos loose loosely loosen loosened loosens looser loosest loot looted
looting loots lop lope loped lopes loping lopped lopping lops lord lorded lording lordly lords lore
lorries lorry lose loser losers loses losing loss losses lost lot lotion lotions lots lottery lotus
lotuses loud louder loudest loudly lounge lounged lounges lounging louse lousier lousiest lousy lout
louts lovable love loved lovelier lovely lover lovers loves loving low lower lowered lowering lowers
lowest lowlier lowliest lowly loyal loyalty lozenge lozenges lucid luck luckier luckiest luckily
lucky lug luge luggage lugged lugging lugs lull lulled lulling lulls lumber lumbered lumbers lump
lumped lumpier lumpiest lumping lumps lumpy lunacy lunar lunatic lunch lunchbox lunched lunches
lunching lung lunge lunged lunges lunging lungs lupin lupins lurch lurched lurches lurching lure
lured lures lurid luring lurk lurked lurking lurks lush lusher lushest lust luster lustre lusty lute
lutes luxuries luxury lye lying lymph lynx lynxes lyre lyres lyric lyrics

mac macabre macaw macaws mace maces machine machines macho macs mad madam madcap madden madder
maddest made madly madness magazine magenta maggot maggots magic magical magma magnet magnets magpie
magpies maid maiden maidens maids mail mailed mailing mails maim maimed maiming maims main mainly
mains maintain maize majestic majesty major majors make maker makers makes making maladies malady
male males malice malign mall mallard mallards mallet mallets mallow mallows malls malt malts mama
mamas mamba mambas mammal mammals mammoth mammoths man manage managed manager managers manages
managing manatee manatees mane manes manful manger mangers mangier mangiest mangle mangled mangles
mangling mango mangos mangy mania maniac maniacs manias manic mankind manlier manliest manly manned
manner manners manning manor manors mans manse manses mansion mansions mantel mantels mantle mantles
mantra mantras manual manuals manure many map maple maples mapped mapping maps mar maraca maracas
marathon marble marbles march marched marches marching mare mares margin margins marigold marina
marinas marine mariner mariners marines marital mark marked marker markers market marketed markets
marking marks marlin marlins marmot marmots maroon marooned maroons marquee marquees marred married
marries marring marrow marrows marry marrying mars marsh marshal marshals marshes marshier marshy
mart marten martens martial martin martins marts martyr martyrs marvel marveled marvels mascot
mascots mash mashed mashes mashing mask masked masking masks mason masonry masons mass massed masses
massing massive mast master mastered masters masts mat match matched matches matching mate mated
material mates math maths matinee mating matrix matron matrons mats matt matte matter mattered
matters mattress mature matured matures maturing maul mauled mauling mauls mauve maxim maxims
maximum may maybe mayflies mayfly mayhem mayo mayor mayors maze mazes mead meadow meadows meads
meager meagre meal meals mealy mean meander meaner meanest meanie meanies meaning means meant
measles measly measure measured measures meat meatier meatiest meats meaty medal medals meddle
meddled meddles meddling media medial median medic medical medicine medics medium mediums medley
medleys meek meeker meekest meerkat meerkats meet meeting meets mega meld melded melding melds melee
melees mellow mellowed mellows melodies melody melon melons melt melted melting melts member members
memo memoir memoirs memories memory memos men menace menaced menaces menacing mend mended mending
mends menial mental mention mentions mentor mentors menu menus meow meowed meowing meows merchant
mercies mercury mercy mere merely merest merge merged merges merging merino merit merited meriting
merits mermaid mermaids merrier merriest merrily merry mesa mesas mesh meshed meshes meshing mess
message messages messed messes messier messiest messing messy met metal metals meteor meteors meter
meters method methods metre metres metric metro metros mettle mew mewed mewing mews mica mice micro
microbe microbes mid midair midday middle middles midge midges midnight midst midway mien might
mightier mighty migrate migrated migrates mild milder mildest mildew mildly mile miles milk milked
milkier milkiest milking milks milky mill milled miller millers millet milling million millions
mills mime mimed mimes mimic mimics miming minaret minarets mince minced minces mincing mind minded
mindful minding minds mine mined miner mineral minerals miners mines mingle mingled mingles mingling
mini minimal minimum mining minion minions minister mink minks minnow minnows minor minors minstrel
mint minted mintier mintiest minting mints minty minuet minuets minus minute minutes miracle
miracles mirage mirages mire mires mirror mirrored mirrors mirth miser miseries misers misery misfit
misfits mishap mishaps mislaid mislay mislays mislead misleads misled miss missed misses missile
missiles missing mission missions mist mistake mistakes misted mister misters mistier mistiest
misting mistook mists misty misuse mite mites mitre mitres mitt mitten mittens mitts mix mixed mixer
mixers mixes mixing mixture mixtures moan moaned moaning moans moat moats mob mobbed mobbing mobile
mobs mocha mochas mock mocked mocking mocks modal mode model modeled modeling models modem modems
modern modes modest modified modifies modify modish module modules mogul moguls mohair moist moisten
moistens moister moistest molar molars mold molded molding molds mole molecule moles molt molten mom
moment moments moms monarch monarchs money moneys mongoose mongrel mongrels monitor monitors monk
monkey monkeys monks mono monocle monocles monsoon monsoons monster monsters month months monument
moo mood moodier moodiest moods moody mooed mooing moon moonbeam moonlit moons moor moored moorhen
moorhens mooring moorland moors moos moose moot mop mope moped mopeds mopes moping mopped mopping
mops moral morale morals moray morays morbid more morel morels mores morn morning mornings morose
morph morphed morphing morphs morrow morsel morsels mortal mortals mortar mortars mosaic mosaics
mosque mosques mosquito moss mosses mossier mossiest mossy most mostly mote motel motels motes moth
mother mothers moths motif motifs motion motions motivate motive motives motley motor motors mottled
motto mottos mould moulded moulding moulds moult moulted moulting moults mound mounds mount mountain
mounted mounting mounts mourn mourned mourning mourns mouse mousier mousiest mousse mousses mousy
mouth mouthed mouthing mouths move moved movement mover movers moves movie movies moving mow mowed
mower mowers mowing mows much muck muckier muckiest mucky mucus mud muddier muddiest muddle muddled
muddles muddling muddy muesli muff muffin muffins muffle muffled muffles muffling muffs mug mugged
muggier muggiest mugging muggy mugs mulch mulched mulches mulching mule mules mull mulled mullet
mullets mulling mulls multiple multiply mum mumble mumbled mumbles mumbling mummies mummy mums munch
munched munches munching mundane mural murals murder murders murk murkier murkiest murky murmur
murmured murmurs muscle muscles muse mused muses museum museums mush mushier mushiest mushroom mushy
music musical musicals musician musing musk musket muskets muskier muskiest musky muslin mussel
mussels must mustang mustangs mustard muster mustered musters mustier mustiest musty mutant mutants
mutate mutated mutates mutating mute muted mutely mutes muting mutinies mutiny mutt mutter muttered
mutters mutton mutts mutual muzzle muzzled muzzles muzzling myriad myrrh myrtle myself mystery
mystic mystics myth myths

nab nabbed nabbing nabs nacho nachos nadir nag nagged nagging nags nail nailed nailing nails naive
naked name named namely names naming nan nannies nanny nans nap nape napes napkin napkins napped
nappies napping nappy naps narrate narrated narrates narrow narrowed narrows nary nasal nastier
nastiest nasty natal nation national nations native natives natty natural nature natures naught
naughty nausea naval nave navel navels naves navies navigate navy nay near nearby neared nearer
nearest nearing nearly nears neat neaten neatened neatens neater neatest neatly nebula nebulas neck
necklace necks nectar nectars need needed needful needier neediest needing needle needled needles
needling needs needy negate negated negates negating negative neglect neglects neigh neighed
neighing neighs neither neon nephew nephews nerd nerdier nerdiest nerds nerdy nerve nerves nervous
nervy nest nested nesting nestle nestled nestles nestling nests net nether nets netted netting
nettle nettles network networks neural neuron neurons neuter neutral neutron neutrons never new
newborn newer newest newly news newt newts next nib nibble nibbled nibbles nibbling nibs nice nicely
nicer nicest nicety niche niches nick nicked nickel nickels nicking nicks niece nieces niftier
niftiest nifty nigh night nightcap nightly nights nil nimble nimbler nimblest nimbly nimbus nine
nines nineties ninety ninja ninjas ninth ninths nip nipped nippier nippiest nipping nippy nips nit
nitrate nitro nits noble nobler nobles noblest nobly nobody nod nodal nodded nodding node nodes nods
nohow noise noises noisier noisiest noisily noisy nomad nomads nominal nominate none nonstop noodle
noodles nook nooks noon noons noose nooses nope nor norm normal normally norms north nose nosed
noses nosier nosiest nosing nostril nostrils nosy not notable notably notch notched notches notching
note notebook noted notes nothing notice noticed notices noticing notified notifies notify noting
notion notions nougat nought noughts noun nouns nourish nova novas novel novels novelty novice
novices now nowhere nozzle nozzles nuance nuances nub nubs nuclear nudge nudged nudges nudging
nugget nuggets null numb numbed number numbered numbers numbing numbs nun nuns nuptial nurse nursed
nursery nurses nursing nurture nut nutmeg nutmegs nuts nuttier nuttiest nutty nuzzle nuzzled nuzzles
nuzzling nylon nylons nymph nymphs

oaf oafs oak oaken oaks oar oared oars oases oasis oat oaten oath oaths oatmeal oats obese obey
obeyed obeying obeys object objected objects oblige obliged obliges obliging oblique oblong oboe
oboes obscure observe observed observes obtain obtained obtains obtuse obvious occult occupied
occupies occupy occur occurred occurs ocean oceans ocelot ocelots ocher ochre octagon octagons
octave octaves octet octets octopus ocular odd odder oddest oddities oddity oddly odds ode odes
odious odor odors odour odours odyssey off offal offbeat offend offended offends offer offered
offering offers offhand office officer officers offices offset offside oft often ogle ogled ogles
ogling ogre ogres ohm ohms oil oiled oilier oiliest oiling oils oily okay okra old olden older
oldest oldie olive olives omega omelet omelets omen omens ominous omit omits once one ones oneself
ongoing onion onions online only onset onsets onside onto onus onward onwards onyx oodles oomph oops
ooze oozed oozes oozing oozy opal opals opaque open opened opener openers opening openly opens opera
operas operate operated operates operator opine opinion opinions opium oppose opposed opposes
opposing opposite opt opted optic optical optics optimal opting option optional options opts opulent
opus oracle oracles oral orally orals orange oranges orate orator orators orb orbit orbital orbited
orbiting orbits orbs orc orca orcas orchard orchards orchid orchids orcs ordain ordained ordains
ordeal ordeals order ordered ordering orderly orders ordinary ore oregano ores organ organic
organise organize organs orient oriented orients origami origin original origins oriole orioles
ornament ornate orphan orphans osier osiers osprey ospreys ostrich other others otter otters ouch
ought ounce ounces our ours oust ousted ousting ousts out outage outages outback outcome outcomes
outcries outcry outdid outdo outdone outdoor outdoors outer outfit outfits outgrow outing outings
outlast outlaw outlaws outlay outlet outlets outline outlined outlines outlive outlook outlooks
outpost outposts output outputs outrage outrages outran outrun outruns outs outset outsets outside
outsides outsize outward outwit ova oval ovals ovate oven ovens over overall overalls overcoat
overdo overdue overeat overflow overlap overlook overran override overrun oversee overt overuse owe
owed owes owing owl owlet owlets owlish owls own owned owner owners owning owns oxen oxide oxides
oxtail oxygen oyster oysters ozone

pace paced pacer pacers paces pacific pacing pack package packages packed packer packers packet
packets packing packs pact pacts pad padded paddies padding paddle paddled paddles paddling paddock
paddocks paddy padlock padlocks padre padres pads paella pagan pagans page pageant pageants paged
pager pagers pages paging pagoda pagodas paid pail pails pain pained painful paining pains paint
painted painter painters painting paints pair paired pairing pairs pajamas pal palace palaces palate
palates pale paled paler pales palest palette palettes paling pall pallet pallets pallid pallor
palls palm palmed palming palms pals palsy paltry pamper pampered pampers pan panache pancake
pancakes panda pandas pane panel panels panes pang pangs panic panics panned panning pans pansies
pansy pant panted panther panthers panting pantries pantry pants papa papal papas papaya papayas
paper papers papery paprika papyrus par parable parables parade paraded parades parading paradox
paragon parakeet parallel paralyse parasol parasols parcel parcels parch parched parches parching
pardon pardoned pardons pare pared parent parents pares paring parish parishes parity park parka
parkas parked parking parks parley parlor parlors parlour parlours parody parole paroles parried
parries parrot parrots parry parrying parse parsed parses parsing parsley parsnip parsnips parson
parsons part parted partial particle partied parties parting partly partner partners parts party
partying pass passage passages passed passes passing passion passions passive passport password past
pasta pastas paste pasted pastel pastels pastes pasties pastime pastimes pasting pastor pastors
pastries pastry pasture pastures pasty pat patch patched patches patching pate patent patents pates
path paths pathway pathways patience patient patients patina patio patios patriot patriots patrol
patrols patron patrons pats patted patter pattered pattern patterns patters patties patting patty
pauper paupers pause paused pauses pausing pave paved pavement paves pavilion paving paw pawed
pawing pawn pawned pawning pawns paws pay payer payers paying payment payments pays pea peace
peaceful peach peaches peachy peacock peacocks peak peaked peaking peaks peaky peal pealed pealing
peals peanut peanuts pear pearl pearls pearly pears peas peasant peasants peat peaty pebble pebbles
pecan pecans peck pecked pecking pecks pedal pedaled pedaling pedals pedant pedants peddle peddled
peddles peddling pedestal peek peeked peeking peeks peel peeled peeling peels peep peeped peeping
peeps peer peered peering peers peeve peeved peg pegged pegging pegs pelican pelicans pellet pellets
pelt pelted pelting pelts pelvis pen penal penalty penance pence pencil pencils pendant pendants
pendulum penguin penguins pennant pennants penned pennies penning penny pens pension pensions
pensive pent peonies peony people peoples pep pepper peppered peppers per percent percents perch
perched perches perching perfect perform performs perfume perfumes perhaps peril perils period
periods perish perished perishes perk perked perkier perkiest perking perks perky perm permit
permits persist persists person personal persons persuade pert peruse perused peruses perusing
peskier peskiest pesky pest pester pestered pesters pestle pestles pesto pests pet petal petals
petite petrel petrels petrol pets petted pettier pettiest petting petty pew pews pewter phantom
phantoms phase phased phases phasing pheasant phew phial phials phobia phoenix phone phoned phones
phoning phony photo photos phrase phrased phrases phrasing physical physics pianist pianists piano
pianos pic pick picked picker pickers picket pickets pickier pickiest picking pickle pickled pickles
pickling picks pickup pickups picky picnic picnics pics picture pictured pictures pie piece pieced
pieces piecing pier pierce pierced pierces piercing piers pies piety pig pigeon pigeons piggy piglet
piglets pigment pigments pigs pigsties pigsty pigtail pigtails pike pikes pile piled piles pilfer
pilfered pilfers pilgrim pilgrims piling pill pillar pillars pillow pillows pills pilot piloted
piloting pilots pimple pimples pin pinball pincer pincers pinch pinched pinches pinching pine
pinecone pined pines ping pinged pinging pings pining pinion pinions pink pinkie pinkies pinks
pinned pinning pins pint pinto pintos pints piny pioneer pioneers pious pip pipe piped piper pipers
pipes piping pipit pipits pips pique piracy piranha piranhas pirate pirated pirates pirating piste
pistol pistols piston pistons pit pita pitas pitch pitched pitcher pitchers pitches pitching piteous
pitfall pitfalls pith pithy pitied pities pitiful piton pitons pits pitted pitting pity pitying
pivot pivoted pivoting pivots pixel pixels pixie pixies pizza pizzas placard placards place placed
places placid placing plague plagues plaice plaid plaids plain plainer plainest plains plait plaited
plaiting plaits plan plane planed planes planet planets planing plank planks planned planner
planners planning plans plant planted planter planters planting plants plaque plaques plasma plaster
plasters plastic plastics plate plateau plateaus plated plates platform plating platoon platoons
platter platters play played player players playful playing plays plaza plazas plea plead pleaded
pleading pleads pleas pleasant please pleased pleases pleasing pleasure pleat pleated pleating
pleats pledge pledged pledges pledging plenty pliable pliant plied pliers plies plight plights
plinth plinths plod plodded plodding plods plonk plop plopped plopping plops plot plots plotted
plotter plotters plotting plough ploughed ploughs plover plovers plow plowed plowing plows ploy
ploys pluck plucked pluckier plucking plucks plucky plug plugged plugging plugs plum plumage plumb
plumbed plumber plumbers plumbing plumbs plume plumes plump plumped plumper plumpest plumping plumps
plums plunder plunge plunged plunges plunging plunk plural plurals plus pluses plush plusher
plushest ply plying plywood poach poached poacher poachers poaches poaching pocket pocketed pockets
pod podium podiums pods poem poems poet poetic poetry poets point pointed pointer pointers pointing
points poise poised poises poising poison poisoned poisons poke poked poker pokers pokes poking poky
polar pole polecat polecats polenta poles police policed polices policies policing policy polish
polished polishes polite politer politest polka polkas poll polled pollen polling polls pollute polo
polyp polyps pom pomp pompous poms poncho ponchos pond ponder pondered ponders ponds ponies pontoon
pontoons pony pooch pooches poodle poodles pool pooled pooling pools poor poorer poorest poorly pop
popcorn pope popes poplar poplars poplin popped poppies popping poppy pops popular populate porch
porches pore pored pores poring pork porous porridge port portable portal portals ported portent
portents porter porters porting portion portions portly portrait portray ports pose posed poser
posers poses posh posher poshest posies posing posit position positive posse posses possess possible
possibly possum possums post postage postal postcard posted poster posters posting postman posts
posture postures posy pot potash potato potatoes potent potion potions pots potted potter pottered
potters pottery potting potty pouch pouches poultry pounce pounced pounces pouncing pound pounded
pounding pounds pour poured pouring pours pout pouted pouting pouts poverty powder powdered powders
power powered powerful powering powers practice practise prairie prairies praise praised praises
praising pram prams prance pranced prances prancing prank pranks prate prattle prattled prattles
prawn prawns pray prayed prayer prayers praying prays preach preached preaches precede preceded
precedes precept precepts precious precise predict predicts preen preened preening preens prefect
prefects prefer prefers prefix prelude preludes premier premiers premise premises premium prep
prepare prepared prepares presence present presents preserve preset presets preside presided
presides press pressed presses pressing pressure presto presume presumed presumes pretend pretends
prettier pretty pretzel pretzels prevent prevents preview previews previous prey preyed preying
preys price priced prices pricing prick pricked pricking prickle prickly pricks pride prides pried
pries priest priests prim primal primary primate primates prime primed primer primers primes priming
primly primmer primmest primp primrose prince princes princess print printed printer printers
printing prints prior priories priority priors priory prise prised prises prising prism prisms
prison prisoner prisons privacy private privates privet privy prize prized prizes prizing pro
probably probe probed probes probing problem problems proceed proceeds process proclaim prod prodded
prodding prodigy prods produce produced produces product products profile profiles profit profited
profits program programs progress prohibit project projects prolong prolongs prom promise promised
promises promo promos promote promoted promotes prompt prompted prompts prone prong prongs pronoun
pronouns proof proofs prop propel propels proper properly property prophet prophets propose proposed
proposes propped propping props pros prosaic prose prosper protect protects protein proteins protest
protests proton protons proud prouder proudest proudly prove proved proven proverb proverbs proves
provide provided provides proving prow prowess prowl prowled prowling prowls prows proxies proxy
prude prudent prudes prune pruned prunes pruning pry prying psalm psalms psyche psychic pub public
publish pubs puck pucks pudding puddings puddle puddles pudgy puff puffed puffier puffiest puffin
puffing puffins puffs puffy pug pugs pull pulled pulley pulleys pulling pulls pulp pulped pulping
pulpit pulpits pulps pulpy pulsar pulsars pulse pulsed pulses pulsing puma pumas pumice pummel pump
pumped pumping pumpkin pumpkins pumps pun punch punched punches punching pundit pundits pungent
punier puniest punish punished punishes punk punks punnet punnets puns punt punted punter punters
punting punts puny pup pupa pupae pupil pupils puppet puppets puppies puppy pups purchase pure puree
purees purely purer purest purge purged purges purging purify purist purity purl purple purples
purpose purposes purr purred purring purrs purse pursed purses pursing pursue pursued pursues
pursuing push pushed pushes pushier pushiest pushing pushy put putrid puts putt putted putter
putting putts putty puzzle puzzled puzzles puzzling pyjamas pylon pylons pyramid pyramids pyre pyres
python pythons

quack quacked quacking quacks quad quads quaff quaffed quaffing quaffs quail quails quaint quainter
quake quaked quakes quaking qualify quality qualm qualms quantum quark quarks quarrel quarrels
quarries quarry quart quarter quarters quarts quartz quasar quasars quash quashed quashes quashing
quasi quaver quay quays queasy queen queens queer quell quelled quelling quells quench quenched
quenches queried queries query querying quest quested questing question quests queue queued queues
queuing quibble quiche quiches quick quicker quickest quickly quid quiet quieted quieter quietest
quieting quietly quiets quill quills quilt quilted quilting quilts quince quinces quinoa quip quips
quirk quirkier quirks quirky quit quite quits quiver quivered quivers quiz quoit quoits quorum quota
quotas quote quoted quotes quoting

rabbi rabbis rabbit rabbits rabble rabid raccoon raccoons race raced racer racers races racier
raciest racing rack racked racket rackets racking racks racy rad radar radars radial radiant radiate
radiated radiates radical radii radio radios radish radishes radium radius radon rads raffia raffle
raffles raft rafted rafter rafters rafting rafts rag rage raged rages ragged raging rags ragtag
ragtime raid raided raider raiders raiding raids rail railed railing railings railroad rails railway
railways rain rainbow rainbows raincoat raindrop rained rainfall rainier rainiest raining rains
rainy raise raised raises raisin raising raisins rake raked rakes raking rakish rallied rallies
rally rallying ram ramble rambled rambler ramblers rambles rambling rammed ramming ramp rampant
rampart ramparts ramped ramping ramps rams ran ranch rancher ranchers ranches rancid rancor random
rang range ranged ranger rangers ranges ranging rangy rank ranked ranking rankle ranks ransom
ransomed ransoms rant ranted ranting rants rap rapid rapidly rapids rapier rapiers rapped rapper
rappers rapping rapport raps rapt raptor raptors rapture rare rarely rarer rarest raring rarities
rarity rascal rascals rash rasher rashers rashes rashest rashly rasp rasped rasping rasps raspy rat
ratchet ratchets rate rated rates rather ratify rating ratings ratio ration rationed rations ratios
rats rattan ratted rattle rattled rattles rattling ratty raucous ravage ravaged ravages ravaging
rave raved ravel raven ravens raves ravine ravines raving ravioli raw rawer rawest ray rayon rays
raze razed razes razing razor razors reach reached reaches reaching react reacted reacting reaction
reactor reactors reacts read reader readers readier readiest readily reading reads ready real
realise realised realises realism realist reality realize realized realizes really realm realms ream
reams reap reaped reaper reapers reaping reaps rear reared rearing rearm rears reason reasoned
reasons rebate rebates rebel rebels reboot rebooted reboots rebound rebounds rebuild rebuilds
rebuilt rebuke rebuked rebukes rebuking rebut rec recall recalled recalls recant recap recaps recast
recede receded recedes receding receipt receipts receive received receives recent recently recess
recesses recipe recipes recital recitals recite recited recites reciting reckon reckoned reckons
reclaim reclaims recline reclined reclines recluse recluses recoil recoiled recoils record recorded
records recount recounts recover recovers recruit recruits recs rectify rector rectors recur recurs
recycle recycled recycles red redden redder reddest reddish redeem redeemed redeems redid redo
redone redraw redress reds reduce reduced reduces reducing redwood reed reeds reedy reef reefs reek
reeked reeking reeks reel reeled reeling reels refer referee referees refers refill refilled refills
refine refined refines refining refit reflect reflects reflex reflexes reform reformed reforms
refrain refrains refresh refuge refuges refund refunded refunds refuse refused refuses refusing
refute refuted refutes refuting regain regained regains regal regale regaled regales regalia
regaling regard regarded regards regatta regattas regent regents regime regimes region regions
register regret regrets regrow regular regulars regulate rehash rehearse reheat reign reigned
reigning reigns rein reindeer reined reining reins reject rejected rejects rejoice rejoiced rejoices
rejoin rejoined rejoins relaid relapse relapses relate related relates relating relation relative
relax relaxed relaxes relaxing relay relayed relaying relays relearn release released releases
relent relented relents relevant reliable relic relics relied relief reliefs relies relieve relieved
relieves relight relish relished relishes relit relive relived relives reliving reload reloaded
reloads relocate rely relying remade remain remained remains remake remakes remaking remark remarked
remarks remedies remedy remember remind reminded reminds remiss remit remnant remnants remorse
remote remotes removal remove removed removes removing renal rename renamed renames renaming rend
render rendered renders rending rends renege renew renewed renewing renews renovate renown rent
rental rentals rented renter renters renting rents reopen reopened reopens rep repaid repair
repaired repairs repast repay repaying repays repeal repealed repeals repeat repeated repeats repel
repels repent repented repents replace replaced replaces replant replay replayed replays replete
replica replicas replied replies reply replying report reported reporter reports repose reposed
reposes reposing reprint reprints reprise reps reptile reptiles request requests require required
requires reran reread rerun reruns resale rescue rescued rescues rescuing reseal reseat resell
resemble resend resent resented resents reserve reserved reserves reset resets reshape reside
resided resident resides residing residue residues resign resigned resigns resin resins resist
resisted resists resit resold resolve resolved resolves resort resorted resorts resound resource
respect respects respite respites respond responds response rest restart restate rested restful
resting restive restless restore restored restores restrain restrict rests result resulted results
resume resumed resumes resuming retail retailed retails retain retained retains retake retch retell
retest rethink retie retied reties retile retina retinas retinue retinues retire retired retiree
retirees retires retiring retold retook retort retorted retorts retrace retraced retraces retrain
retread retreat retreats retrial retried retries retrieve retro retry retrying retune return
returned returns retype reunion reunions reuse reused reuses reusing rev revamp reveal revealed
reveals revel reveled reveling revels revenge revenges revenue revenues revere revered reveres
reverie reveries revering reverse reversed reverses revert reverted reverts review reviewed reviews
revile revise revised revises revising revival revive revived revives reviving revoke revoked
revokes revoking revolt revolted revolts revolve revs revue revues reward rewarded rewards rewed
rewind rewinds rewire reword rework rewound rewrite rewrites rewrote rhino rhinos rhubarb rhyme
rhymed rhymes rhyming rhythm rhythms rib ribbed ribbing ribbon ribbons ribs rice rich richer riches
richest richly rickety rid ridden ridding riddle riddled riddles riddling ride rider riders rides
ridge ridges riding rids rife riff rifle rifled rifles rifling rift rifts rig rigged rigger riggers
rigging right righted righting rightly rights rigid rigor rigour rigs rile riled rill rills rim rime
rims rind rinds ring ringed ringer ringers ringing ringlet ringlets rings rink rinks rinse rinsed
rinses rinsing riot rioted rioter rioters rioting riotous riots rip ripe ripen ripened ripening
ripens riper ripest ripped ripping ripple rippled ripples rippling rips rise risen rises rising risk
risked riskier riskiest risking risks risky risotto rite rites ritual rituals ritzy rival rivaled
rivaling rivals riven river rivers rivet riveted riveting rivets rivulet rivulets roach roaches road
roads roadside roam roamed roaming roams roar roared roaring roars roast roasted roaster roasters
roasting roasts rob robbed robber robbers robbing robe robes robin robins robot robotic robots robs
robust rock rocked rocker rockers rocket rocketed rockets rockier rockiest rocking rocks rocky rod
rode rodent rodents rodeo rodeos rods roe roes rogue rogues roil role roles roll rolled roller
rollers rolling rolls romaine romance romances romantic romp romped romping romps roo roof roofed
roofing roofs rook rookie rookies rooks room roomier roomiest rooms roomy roos roost roosted rooster
roosters roosting roosts root rooted rooting roots rope roped ropes roping ropy rosary rose rosemary
roses rosette rosettes rosier rosiest rosily rosin roster rosters rosy rot rota rotary rotas rotate
rotated rotates rotating rote rotor rotors rots rotted rotten rotting rotund rouge rough rougher
roughest roughly round rounded rounder roundest rounding rounds rouse roused rouses rousing rout
route routed router routers routes routine routines routing routs rove roved rover rovers roves
roving row rowan rowans rowboat rowboats rowdier rowdiest rowdy rowed rower rowers rowing rows royal
royally royals royalty rub rubbed rubber rubbers rubbery rubbing rubbish rubble rubies ruble rubles
rubric rubs ruby rucksack ruckus rudder rudders ruddier ruddiest ruddy rude rudely ruder rudest rue
rued rueful rues ruff ruffian ruffians ruffle ruffled ruffles ruffling ruffs rug rugby rugged rugs
ruin ruined ruing ruining ruins rule ruled ruler rulers rules ruling rum rumba rumbas rumble rumbled
rumbles rumbling rummage rummy rumor rumors rumour rumours rump rumple rumpled rumples rumpling
rumpus rums run runaway rune runes rung rungs runic runner runners runnier runniest running runny
runoff runs runt runts runway runways rupee rupees rural ruse ruses rush rushed rushes rushing rusk
rusks russet rust rusted rustic rustier rustiest rusting rustle rustled rustler rustlers rustles
rustling rusts rusty rut ruts rye

saber sabers sable sables sabre sabres sac sachet sachets sack sacked sacking sacks sacred sacs sad
sadden saddened saddens sadder saddest saddle saddled saddles saddling sadly sadness safari safaris
safe safely safer safes safest safety saffron sag saga sagas sage sages sagged sagging saggy sago
sags said sail sailboat sailed sailing sailor sailors sails saint saints sake sakes salad salads
salami salamis salaries salary sale sales salient saline saliva sallow sally salmon salmons salon
salons saloon saloons salsa salsas salt salted saltier saltiest salting salts salty salute saluted
salutes saluting salvage salvaged salvages salve salves salvo salvos samba sambas same sample
sampled samples sampling sanctum sand sandal sandals sanded sandier sandiest sanding sands sandwich
sandy sane sanely saner sanest sang sanity sank sans sap sapling saplings sapped sapping sappy saps
sarcasm sardine sardines sari saris sarong sarongs sash sashes sass sassier sassiest sassy sat
satchel satchels sate sated sates satiate satin sating satins satire satires satisfy saturate satyr
satyrs sauce saucepan saucer saucers sauces saucier sauciest saucy sauna saunas saunter saunters
sausage sausages saute savage savages savanna save saved saver savers saves saving savior saviors
savor savored savoring savors savory savour savoured savours savoury savvy saw sawdust sawed sawing
sawmill sawmills sawn saws sax say saying says scab scabs scalar scald scalded scalding scalds scale
scaled scales scalier scaliest scaling scallop scallops scalp scalpel scalpels scalps scaly scam
scammed scamming scamp scamper scampers scamps scams scan scandal scandals scanned scanner scanners
scanning scans scant scanter scantest scanty scar scarab scarabs scarce scare scared scares scarf
scarfs scarier scariest scaring scarlet scarp scarred scarring scars scarves scary scat scatter
scatters scene scenery scenes scenic scent scented scenting scents scheme schemed schemes scheming
schism scholar scholars school schooled schools science sciences scion scions scissors scoff scoffed
scoffing scoffs scold scolded scolding scolds scone scones scoop scooped scooping scoops scoot
scooted scooter scooters scooting scoots scope scopes scorch scorched scorches score scored scorer
scorers scores scoring scorn scorned scorning scorns scorpion scour scoured scouring scours scout
scouted scouting scouts scowl scowled scowling scowls scram scramble scrap scrape scraped scraper
scrapers scrapes scraping scrapped scrappy scraps scratch scrawl scrawled scrawls scrawny scream
screamed screams scree screech screen screened screens screw screwed screwing screws scribble scribe
scribes scrimp scrimps script scripts scroll scrolled scrolls scrub scrubbed scrubs scruff scruffy
scrum scrums scruple scuba scud scuff scuffed scuffing scuffle scuffs scull sculled sculling sculls
sculpt sculpted sculpts scum scupper scurried scurries scurry scurvy scuttle scuttled scuttles
scythe scythes sea seabed seabird seabirds seafood seagull seagulls seahorse seal sealed sealing
seals seam seaman seamen seams seamy seance seances sear search searched searches seared searing
sears seas seashell seashore seaside seasides season seasoned seasons seat seated seater seating
seats seaward seaweed sec secede seclude second seconds secrecy secret secrete secrets secs sect
section sections sector sectors sects secular secure secured secures securing security sedan sedans
sedate sedated sedates sedating sedge sedges see seed seeded seedier seediest seeding seeds seedy
seeing seek seeker seekers seeking seeks seem seemed seeming seemly seems seen seep seeped seeping
seeps seer seers sees seesaw seesaws seethe seethed seethes seething segment segments seine seismic
seize seized seizes seizing seldom select selected selects self selfie selfish sell seller sellers
selling sells selves semi seminar seminars senate senates senator senators send sender senders
sending sends senile senior seniors senna sense sensed senses sensible sensing sensor sensors
sensory sent sentence sentinel sentries sentry sepal sepals separate sepia septic sequel sequels
sequence sequin sequins sequoia seraph sere serene serf serfs serge sergeant serial serials series
serious sermon sermons serpent serpents serum serums servant servants serve served server servers
serves service services servile serving sesame session sessions set sets settee settees setter
setters setting settle settled settler settlers settles settling setup setups seven sevens seventh
seventy sever several severe severed severing severs sew sewage sewed sewer sewers sewing sewn sews
shabbier shabby shack shackle shackles shacks shade shaded shades shadier shadiest shading shadow
shadowed shadows shady shaft shafts shaggier shaggy shake shaken shaker shakers shakes shakier
shakiest shaking shaky shale shales shall shallot shallots shallow shalt sham shaman shamans shame
shamed shames shaming shampoo shampoos shams shandies shandy shank shanks shanties shanty shape
shaped shapely shapes shaping shard shards share shared shares sharing shark sharks sharp sharpen
sharpens sharper sharpest sharply shatter shatters shave shaved shaver shavers shaves shaving shawl
shawls she sheaf shear sheared shearing shears sheath sheaths sheaves shed shedding sheds sheen
sheens sheep sheer sheerer sheerest sheet sheets sheik shelf shell shelled shelling shells shelter
shelters shelve shelved shelves shelving shepherd sherbet sherbets sheriff sheriffs sherries sherry
shied shield shielded shields shier shies shiest shift shifted shifting shifts shifty shim shimmer
shimmers shimmy shin shine shined shines shingle shingles shinier shiniest shining shins shiny ship
shipped shipping ships shire shires shirk shirked shirking shirks shirt shirts shiver shivered
shivers shoal shoals shock shocked shocking shocks shod shoddier shoddy shoe shoes shone shoo shooed
shooing shook shoos shoot shooting shoots shop shopped shopper shoppers shopping shops shore shored
shores shoring shorn short shortage shortcut shorten shortens shorter shortest shortly shorts shot
shots should shoulder shout shouted shouting shouts shove shoved shovel shoveled shovels shoves
shoving show showed shower showered showers showier showiest showing shown shows showy shrank shred
shredded shreds shrew shrewd shrewder shrews shriek shrieked shrieks shrill shriller shrimp shrimps
shrine shrines shrink shrinks shrivel shroud shrouded shrouds shrub shrubs shrug shrugged shrugs
shrunk shuck shudder shudders shuffle shuffled shuffles shun shunned shunning shuns shunt shunted
shunting shunts shush shut shuts shutter shutters shutting shuttle shuttles shy shyly sibling
siblings sick sicken sicker sickest sickle sickles sickly side sided sides sidewalk siding sidings
sidle sidled sidles sidling siege sieges sienna sierra sierras siesta siestas sieve sieved sieves
sieving sift sifted sifting sifts sigh sighed sighing sighs sight sighted sighting sights sign
signal signaled signals signed signet signets signify signing signs silage silence silenced silences
silent silently silica silk silken silkier silkiest silks silky sill sillier silliest sills silly
silo silos silt silty silver silvers silvery sim simian similar simile simmer simmered simmers
simper simple simpler simplest simplify simply sims sin since sincere sinew sinews sinewy sinful
sing singe singed singeing singer singers singes singing single singled singles singling singly
sings sink sinking sinks sinned sinner sinners sinning sins sinus sinuses sip siphon siphons sipped
sipping sips sir sire sired siren sirens sires siring sirloin sirs sis sisal sister sisters sit
sitar sitars sitcom sitcoms site sited sites siting sits sitter sitters sitting six sixes sixteen
sixth sixths sixties sixty sizable size sized sizes sizing sizzle sizzled sizzles sizzling skate
skated skater skaters skates skating skein skeins skeleton sketch sketched sketches sketchy skew
skewed skewer skewered skewers skewing skews ski skid skidded skidding skids skied skier skiers
skies skiff skiffs skiing skilful skill skillet skillets skills skim skimmed skimming skimp skimped
skimping skimps skimpy skims skin skinned skinnier skinning skinny skins skip skipped skipper
skippers skipping skips skirt skirted skirting skirts skis skit skits skittle skittles skulk skulked
skulking skulks skull skulls skunk skunks sky skylark skylarks skyline skylines slab slabs slack
slacked slacken slacker slackest slacking slacks slag slain slake slaked slakes slaking slalom
slaloms slam slammed slamming slams slander slang slant slanted slanting slants slap slapped
slapping slaps slash slashed slashes slashing slat slate slated slates slating slats slave slaves
slaw slay slaying slays sleaze sled sledge sledges sleds sleek sleeker sleekest sleep sleeper
sleepers sleepier sleepily sleeping sleeps sleepy sleet sleety sleeve sleeves sleigh sleighs slender
slept sleuth sleuths slew slice sliced slices slicing slick slicker slickest slid slide slider
sliders slides sliding slier sliest slight slighter slightly slim slime slimier slimiest slimmed
slimmer slimmest slimming slims slimy sling slinging slings slink slinking slinks slinky slip
slipped slipper slippers slipping slips slit slither slithers slits slitting sliver slivers slob
slobber slobs sloe sloes slog slogan slogans slogged slogging slogs sloop sloops slop slope sloped
slopes sloping slopped sloppier slopping sloppy slops slosh sloshed sloshes sloshing slot sloth
sloths slots slotted slotting slouch slouched slouches slow slowed slower slowest slowing slowly
slows sludge slug slugged slugging slugs sluice sluices slum slumber slumbers slump slumped slumping
slumps slums slung slunk slur slurp slurped slurping slurps slurred slurring slurry slurs slush
slushier slushy sly slyly smack smacked smacking smacks small smaller smallest smart smarted smarten
smarter smartest smarting smarts smash smashed smashes smashing smear smeared smearing smears smell
smelled smellier smelling smells smelly smelt smelted smelting smelts smidgen smile smiled smiles
smiling smirk smirked smirking smirks smite smites smith smiths smiting smitten smock smocks smog
smoke smoked smoker smokers smokes smokier smokiest smoking smoky smolder smooth smoothed smoother
smooths smote smother smothers smudge smudged smudges smudging smug smugger smuggest smuggle smugly
snack snacked snacking snacks snag snagged snagging snags snail snails snake snaked snakes snaking
snaky snap snapped snapper snappers snappier snapping snappy snaps snare snared snares snaring snarl
snarled snarling snarls snatch snatched snatches snazzy sneak sneaked sneaker sneakers sneakier
sneaking sneaks sneaky sneer sneered sneering sneers sneeze sneezed sneezes sneezing snicker snide
sniff sniffed sniffing sniffle sniffs snigger snip snipe sniped sniper snipes sniping snipped
snippet snippets snipping snips snit snitch snivel snob snobs snooker snoop snooped snooping snoops
snootier snooty snooze snoozed snoozes snoozing snore snored snorer snorers snores snoring snorkel
snorkels snort snorted snorting snorts snot snout snouts snow snowball snowdrop snowed snowier
snowiest snowing snowman snowmen snows snowy snub snubbed snubbing snubs snuck snuff snuffed
snuffing snuffle snuffs snug snugger snuggest snuggle snuggled snuggles snugly soak soaked soaking
soaks soap soaped soapier soapiest soaping soaps soapy soar soared soaring soars sob sobbed sobbing
sober soberly sobs soccer social society sock socked socket sockets socking socks sod soda sodas
sodden sodium sods sofa sofas soft soften softened softens softer softest softly soggier soggiest
soggy soil soiled soiling soils soiree soirees solace solar sold solder soldered solders soldier
soldiers sole solely solemn soles solid solids solitude solo soloist solos soluble solution solve
solved solvent solvents solves solving somber sombre some somebody someday somehow someone somewhat
son sonar sonars sonata sonatas song songs sonic sonnet sonnets sons soon sooner soonest soot soothe
soothed soothes soothing sootier sootiest sooty sop soppy soprano sopranos sops sorbet sorbets
sordid sore sorely sorer sores sorest sorrel sorrels sorrier sorriest sorrow sorrows sorry sort
sorted sortie sorties sorting sorts sought soul soulful souls sound sounded sounding soundly sounds
soup soups soupy sour source sourced sources sourcing soured sourer sourest souring sourly sours
souse south souvenir sow sowed sowing sown sows soy soya spa space spaced spaces spacing spade
spades spam span spangle spaniel spaniels spank spanned spanner spanners spanning spans spar spare
spared sparer spares sparest sparing spark sparked sparking sparkle sparkled sparkles sparkly sparks
sparred sparring sparrow sparrows spars sparse sparser sparsest spartan spas spasm spasms spat spate
spates spatial spats spatter spatters spatula spatulas spawn spawned spawning spawns speak speaker
speakers speaking speaks spear speared spearing spears spec special specials species specific
specify specimen speck speckle speckles specks specs specter specters spectre spectres spectrum sped
speech speeches speed speedier speeding speeds speedy spell spelled spelling spells spelt spend
spending spends spent spew spewed spewing spews sphere spheres sphinx sphinxes spice spiced spices
spicier spiciest spicing spicy spider spiders spied spiel spiels spies spike spiked spikes spikier
spikiest spiking spiky spill spilled spilling spills spilt spin spinach spinal spindle spindles
spindly spine spines spinner spinners spinney spinneys spinning spins spiny spiral spiraled spirals
spire spires spirit spirits spit spite spited spites spiting spits spitting spittle splash splashed
splashes splat splay splayed splaying splays spleen spleens splendid splendor splice spliced splices
splicing splint splinter splints split splits splotch splurge spoil spoiled spoiler spoilers
spoiling spoils spoilt spoke spoken spokes sponge sponged sponges spongier sponging spongy sponsor
sponsors spoof spoofed spoofing spoofs spook spooked spookier spooking spooks spooky spool spooled
spooling spools spoon spooned spooning spoons spoor spore spores sport sported sportier sporting
sports sporty spot spots spotted spottier spotting spotty spouse spouses spout spouted spouting
spouts sprain sprained sprains sprang sprat sprats sprawl sprawled sprawls spray sprayed spraying
sprays spread spreads spree sprees sprier spriest sprig sprigs spring springs springy sprinkle
sprint sprinted sprints sprite sprites sprout sprouted sprouts spruce spruces sprung spry spud spuds
spume spun spur spurn spurned spurning spurns spurred spurring spurs spurt spurted spurting spurts
sputter spy spying squabble squad squads squalid squall squalls squalor square squared squares
squaring squash squashed squashes squashy squat squats squatted squawk squawked squawks squeak
squeaked squeaks squeaky squeal squealed squeals squeeze squeezed squeezes squelch squib squid
squids squint squinted squints squire squires squirm squirmed squirms squirrel squirt squirted
squirts squish stab stabbed stabbing stable stabled stables stabling stably stabs stack stacked
stacking stacks stadium stadiums staff staffed staffing staffs stag stage staged stages stagger
staggers staging stags staid stain stained staining stains stair stairs stairway stake staked stakes
staking stale staler stalest stalk stalked stalking stalks stall stalled stalling stallion stalls
stamen stamens stamina stammer stammers stamp stamped stamping stamps stance stances stand standard
standing stands stank stanza stanzas staple stapled staples stapling star starch starches stardom
stardoms stardust stare stared stares starfish staring stark starker starkest starkly starlet
starlets starling starlit starred starrier starring starry stars start started starter starters
starting startle startled startles starts starve starved starves starving stash stashed stashes
stashing stasis stat state stated stately states static stating station stations stats statue
statues stature statures status statuses statute statutes staunch stave staves stay stayed staying
stays stead steadied steadier steadies steady steak steaks steal stealing steals stealth steam
steamed steamer steamers steamier steaming steams steamy steed steeds steel steeled steeling steels
steely steep steeped steeper steepest steeping steeple steeples steeps steer steered steering steers
stein steins stellar stem stemmed stemming stems stench stenches stencil stencils step steppe
stepped steppes stepping steps stereo stereos sterile stern sterner sternest sterns sternum stew
steward stewards stewed stewing stews stick sticker stickers stickier sticking sticks sticky sties
stiff stiffen stiffer stiffest stiffly stifle stifled stifles stifling stigma stigmas stile stiles
still stilled stiller stillest stilling stills stilt stilts stimuli sting stinger stingers stingier
stinging stings stingy stink stinkier stinking stinks stinky stint stinted stinting stints stipend
stipends stipple stir stirred stirring stirrup stirrups stirs stitch stitched stitches stoat stoats
stock stocked stockier stocking stocks stocky stodge stodgy stoic stoics stoke stoked stoker stokers
stokes stoking stole stolen stoles stolid stomach stomachs stomp stomped stomping stomps stone
stoned stones stonier stoniest stoning stony stood stool stools stoop stooped stooping stoops stop
stopped stopper stoppers stopping stops storage store stored stores storey storeys stories storing
stork storks storm stormed stormier storming storms stormy story stout stouter stoutest stove stoves
stow stowage stowed stowing stows straddle straight strain strained strains strait straits strand
stranded strands strange stranger strangle strap strapped straps strata stratum stratus straw straws
stray strayed straying strays streak streaked streaks streaky stream streamed streamer streams
street streets strength stress stressed stresses stretch strew strewed strewing strewn strews strict
stricter strictly stride strides striding strife strike striker strikers strikes striking string
strings stringy strip stripe striped stripes striping stripped strips stripy strive strives striving
strobe strobes strode stroke stroked strokes stroking stroll strolled strolls strong stronger
strongly strop strove struck strudel strudels struggle strum strummed strums strung strut struts
strutted stub stubbed stubbing stubble stubbles stubby stubs stucco stuck stud studded studding
student students studied studies studio studios studs study studying stuff stuffed stuffier stuffing
stuffs stuffy stumble stumbled stumbles stump stumped stumping stumps stumpy stun stung stunk
stunned stunning stuns stunt stunted stunting stunts stupid stupor stupors sturdier sturdy stutter
stutters sty style styled styles styling stylish stylist stylus styluses stymie suave sub subdue
subdued subdues subduing subject subjects sublet sublime submit submits subs subset subsets subside
subsided subsides subsidy subsist subtle subtler subtlest subtly subtract suburb suburbs subway
subways succeed success such suck sucked sucker suckers sucking suckle sucks sucrose suction sudden
suddenly suds sue sued suede sues suet suffer suffered suffers suffice suffix suffixes sugar sugared
sugaring sugars sugary suggest suggests suing suit suitable suitcase suite suited suites suiting
suitor suitors suits sulfur sulk sulked sulkier sulkiest sulking sulks sulky sullen sully sulphur
sultan sultana sultanas sultans sultry sum sumac summary summed summer summers summing summit
summits summon summoned summons sumo sump sumps sums sun sunbeam sunbeams sunburn sundae sundaes
sundial sundials sundown sundry sung sunhat sunhats sunk sunken sunless sunlight sunlit sunned
sunnier sunniest sunning sunny sunrise sunrises suns sunset sunsets sunshade sunshine sunspot
sunspots suntan suntans sunup sup super superb supine supped supper suppers supping supple supplied
supplies supply support supports suppose supposed supposes supreme sups sure surely surer surest
surety surf surface surfaced surfaces surfed surfeit surfer surfers surfing surfs surge surged
surgeon surgeons surgery surges surging surlier surliest surly surmise surname surnames surpass
surplus surprise surreal surround survey surveyed surveys survive survived survives sushi suspect
suspects suspend suspends sustain sustains suture svelte swab swabbed swabbing swabs swaddle swag
swagger swain swains swallow swallows swam swamp swamped swampier swamping swamps swampy swan swank
swanky swans swap swapped swapping swaps sward swarm swarmed swarming swarms swat swatch swatches
swath swathe swaths swats swatted swatting sway swayed swaying sways swear swearing swears sweat
sweated sweater sweaters sweatier sweating sweats sweaty swede swedes sweep sweeper sweepers
sweeping sweeps sweet sweeten sweetens sweeter sweetest sweets swell swelled swelling swells swelter
swept swerve swerved swerves swerving swift swifter swiftest swiftly swifts swig swigged swigging
swigs swill swilled swilling swills swim swimmer swimmers swimming swims swimsuit swindle swine
swing swinging swings swipe swiped swipes swiping swirl swirled swirling swirls swish swished
swishes swishing switch switched switches swivel swivels swollen swoon swooned swooning swoons swoop
swooped swooping swoops swoosh sword swords swore sworn swum swung sylph sylvan symbol symbols
symptom symptoms sync synod synods syntax syringe syringes syrup syrups syrupy system systems

tab tabbed tabbies tabbing tabby table tableau tabled tables tablet tablets tabling tabloid taboo
taboos tabs tacit tack tacked tackier tackiest tacking tackle tackled tackles tackling tacks tacky
taco tacos tact tactful tactic tactics tactile tad tadpole tadpoles taffy tag tagged tagging tags
tail tailed tailing tailor tailored tailors tails taint tainted tainting taints take taken taker
takers takes taking talc tale talent talents tales talk talked talker talkers talking talks tall
taller tallest tallied tallies tallow tally tallying talon talons tam tame tamed tamely tamer tames
tamest taming tamp tamped tamper tampered tampers tamping tamps tams tan tandem tandems tang tangier
tangiest tangle tangled tangles tangling tango tangos tangs tangy tank tankard tankards tanker
tankers tanks tanned tanner tanners tanning tans tansy tantrum tantrums tap tapas tape taped taper
tapered tapering tapers tapes tapestry taping tapioca tapir tapirs tapped tapping taps tar tardy
tare tares target targeted targets tariff tariffs tarmac tarn tarnish tarns tarot tarots tarp tarps
tarred tarried tarries tarring tarry tarrying tars tart tartan tartans tartar tarter tartest tarts
task tasked tasking tasks tassel tassels taste tasted taster tasters tastes tastier tastiest tasting
tasty tat tater taters tatter tatters tattier tattiest tattle tattoo tattoos tatty taught taunt
taunted taunting taunts taupe taut tauter tautest tautly tavern taverns tawnier tawniest tawny tax
taxable taxed taxes taxi taxing taxis tea teabag teabags teach teacher teachers teaches teaching
teacup teacups teak teal teals team teamed teaming teams teapot teapots tear teardrop tearful
tearing tears teary teas tease teased teasel teasels teaser teasers teases teasing teaspoon teat
teatime teats tech teddies teddy tedious tedium tee teed teeing teem teemed teeming teems teen
teenage teenager teens teeny teepee teepees tees teeter teetered teeters teeth teethe telegram tell
teller tellers telling tells temp temper tempered tempers tempest tempests template temple temples
tempo tempos temps tempt tempted tempting tempts ten tenable tenant tenants tend tended tender
tenders tending tendon tendons tendril tendrils tends tenet tenets tenner tenners tennis tenon
tenons tenor tenors tens tense tensed tenser tenses tensest tensile tensing tension tent tentacle
tenth tenths tents tenuous tenure tenures tepid term termed terminal terming terms tern terns
terrace terraces terrain terrains terrible terrier terriers terrify terror terrors terse terser
tersest test tested tester testers testier testiest testify testing tests testy tether tethered
tethers text texted textile textiles texting texts texture textures than thank thanked thankful
thanking thanks that thatch thatched thatches thaw thawed thawing thaws the theater theaters theatre
theatres thee theft thefts their theirs them theme themes then thence theorem theorems theories
theory therapy there thereby therein thermal thermals thermos these theses thesis theta they thick
thicken thicker thickest thicket thickets thickly thief thieve thieves thigh thighs thimble thimbles
thin thine thing things think thinker thinkers thinking thinks thinly thinned thinner thinnest
thinning thins third thirds thirst thirsted thirsts thirsty thirties thirty this thistle thistles
thither thong thongs thorax thorn thornier thorns thorny those thou though thought thoughts thousand
thrall thrash thrashed thrashes thread threaded threads threat threaten threats three threes thresh
threw thrice thrift thrifty thrill thrilled thrills thrive thrived thrives thriving throat throats
throaty throb throbbed throbs throes throne thrones throng thronged throngs through throw throwing
thrown throws thrum thrush thrushes thrust thrusts thud thudded thudding thuds thug thugs thumb
thumbed thumbing thumbs thump thumped thumping thumps thunder thunders thus thwack thwart thwarted
thwarts thy thyme tiara tiaras tibia tic tick ticked ticker tickers ticket tickets ticking tickle
tickled tickles tickling ticks tics tidal tide tides tidied tidier tidies tidiest tidily tidings
tidy tidying tie tied tier tiers ties tiff tiffs tiger tigers tight tighten tightens tighter
tightest tightly tights tigress tilde tile tiled tiles tiling till tilled tiller tillers tilling
tills tilt tilted tilth tilting tilts timber timbers timbre time timed timely timer timers times
timid timidly timing tin tinder tine tined tines tinfoil tinge tinged tinges tinging tingle tingled
tingles tingling tinier tiniest tinker tinkered tinkers tinkle tinkled tinkles tinkling tinned
tinnier tinniest tinning tinny tins tinsel tinsels tint tinted tinting tints tiny tip tipi tipis
tipped tipping tipple tipples tips tipsier tipsiest tipsy tiptoe tiptoed tiptoes tiptop tirade
tirades tire tired tires tiring tissue tissues titan titanic titans titbit titbits tithe tithes
title titled titles titling titter tizzy toad toads toady toast toasted toaster toasters toastier
toasting toasts toasty tobacco today toddies toddle toddled toddler toddlers toddles toddling toddy
toe toehold toeholds toenail toenails toes toff toffee toffees toffs tofu tog toga togas together
toggle toggles togs toil toiled toilet toilets toiling toils token tokens told tolerate toll tolled
tolling tolls tom tomato tomatoes tomb tomboy tombs tomcat tomcats tome tomes tomorrow toms ton
tonal tone toned toner toners tones tongs tongue tongues tonic tonics tonight toning tonne tonnes
tons tonsil tonsils too took tool toolbox tooled tooling tools toot tooted tooth toothy tooting
toots top topaz topiary topic topical topics topmost topped topper toppers topping topple toppled
topples toppling tops topsail topsoil tor torch torched torches torching tore torment torments torn
tornado torpedo torpid torpor torque torrent torrents torrid tors torso torsos tort torte tortilla
tortoise torts torture torus toss tossed tosses tossing tot total totaled totaling totally totals
tote toted totem totems totes toting tots totter tottered totters toucan toucans touch touched
touches touchier touching touchy tough toughen tougher toughest toupee toupees tour toured touring
tourism tourist tourists tours tousle tousled tout touted touting touts tow toward towards towed
towel toweled toweling towels tower towered towering towers towing town towns towpath tows toxic
toxin toxins toy toyed toying toys trace traced tracer tracers traces tracing track tracked tracker
trackers tracking tracks tract tractor tractors tracts trade traded trader traders trades trading
traffic tragedy tragic trail trailed trailer trailers trailing trails train trained trainee trainees
trainer trainers training trains traipse trait traitor traitors traits tram trammel tramp tramped
tramping trample trampled tramples tramps trams trance trances tranquil transact transfer transit
transits trap trapeze trapezes trapped trapper trappers trapping traps trash trashed trashes
trashing trauma traumas travail travel traveled traveler travels traverse trawl trawled trawler
trawlers trawling trawls tray trays treacle tread treading treadle treadles treads treason treasure
treat treated treaties treating treats treaty treble trebles tree trees treetop treetops trek treks
trellis tremble trembled trembles tremor tremors trench trenches trend trended trendier trending
trends trendy trespass tress tresses trestle trestles triad triads trial trials triangle tribal
tribe tribes tribute tributes trice trick tricked trickier tricking trickle trickled trickles tricks
tricky trident tridents tried tries trifle trifles trigger triggers trike trikes trilbies trilby
trill trilled trilling trillion trills trilogy trim trimmed trimmer trimmest trimming trims trine
trinity trinket trinkets trio trios trip tripe triple tripled triples triplet triplets tripling
tripod tripods tripped tripping trips trite triter tritest triumph triumphs trivet trivets trivia
trivial trod trodden troll trolled trolley trolleys trolling trolls trombone troop trooped trooper
troopers trooping troops trope tropes trophies trophy tropic tropical tropics trot troth trots
trotted trotting trouble troubled troubles trough troughs trounce troupe troupes trouser trousers
trout trove troves trowel trowels truant truants truce truces truck trucker truckers trucks trudge
trudged trudges trudging true truer truest truffle truffles truism truly trump trumped trumpet
trumpets trumping trumps trundle trundled trundles trunk trunks truss trussed trusses trussing trust
trusted trustee trustees trustier trusting trusts trusty truth truths try trying tryst trysts tsar
tsarina tsars tsunami tub tuba tubas tubbier tubbiest tubby tube tuber tubers tubes tubs tubular
tuck tucked tucking tucks tuft tufts tug tugged tugging tugs tuition tulip tulips tulle tumble
tumbled tumbler tumblers tumbles tumbling tummies tummy tumor tumult tumults tun tuna tunas tundra
tune tuned tuneful tuner tuners tunes tunic tunics tuning tunnel tunnels tuns turban turbans turbid
turbine turbines turbo turbot turbots tureen tureens turf turfs turgid turkey turkeys turmoil turn
turned turner turners turning turnip turnips turns turret turrets turtle turtles tusk tusks tussle
tussled tussles tussling tussock tussocks tut tutor tutored tutorial tutoring tutors tutu tutus
tuxedo tuxedos twaddle twain twang twanged twanging twangs tweak tweaked tweaking tweaks twee tweed
tweeds tweet tweeted tweeting tweets tweezers twelfth twelve twelves twenties twenty twice twiddle
twiddled twiddles twig twigs twilight twilit twill twin twine twined twines twinge twinges twining
twinkle twinkled twinkles twins twirl twirled twirling twirls twist twisted twister twisters
twisting twists twit twitch twitched twitches twitchy twits twitter two twofold twos twosome tycoon
tycoons tying tyke tykes type typed types typhoon typhoons typical typify typing typist typists typo
typos tyranny tyrant tyrants tyre tyres tyro

udder udders ugh uglier ugliest ugly ukulele ukuleles ulcer ulcers ulna ultimate ultra umber umbra
umbrella ump umpire umpired umpires umpiring umps umpteen unable unaided unarmed unaware unbend
unbends unbent unblock unbolt unborn unbound uncanny uncap unclad uncle unclean unclear uncles
unclip uncoil uncoiled uncoils uncork uncouth uncover uncovers uncurl uncut undated under undergo
undid undo undoes undone undress undue unduly undying unearth unease uneasy uneaten unequal uneven
unfair unfed unfit unfold unfolded unfolds unfurl unfurled unfurls unhappy unheard unhinge unhitch
unhook unhooked unhooks unhurt unicorn unicorns unicycle unified unifies uniform uniforms unify
unifying union unions unique unison unit unitary unite united unites uniting units unity universe
unjust unkempt unkind unknot unknown unlace unlaced unlaces unlacing unladen unlatch unlearn unleash
unless unlike unlined unlit unload unloaded unloads unlock unlocked unlocks unloved unlucky unmade
unmask unmasked unmasks unmet unmoved unnamed unnerve unpack unpacked unpacks unpaid unpaved unpeg
unpick unpin unplug unravel unread unready unreal unrest unripe unroll unrolled unrolls unruly
unsafe unsaid unscrew unseal unseat unseated unseats unseen unsent unset unsettle unsold unsound
unspent unstuck unsung unsure untamed untidy untie untied unties until untimed unto untold untried
untrue untruth untying unused unusual unveil unveiled unveils unwary unwed unwell unwind unwinds
unwise unworn unwound unwrap unzip upbeat update updated updates updating upend upfront upgrade
upheld uphill uphold upholds upkeep upland uplands uplift upload upon upped upper upright uprise
uproar uproars uproot uprooted uproots ups upset upsets upshot upside upsides upstage upstairs
upstart upstream uptake uptight uptown upturn upward upwards upwind uranium urban urbane urchin
urchins urge urged urgency urgent urges urging urn urns usable usage usages use used useful useless
user users uses usher ushered ushering ushers using usual usually usurp usurped usurping usurps
usury utensil utensils utility utilize utmost utopia utopias utter uttered uttering utterly utters

vac vacancy vacant vacate vacated vacates vacating vacation vaccine vaccines vacs vacuum vacuums
vagabond vagrant vagrants vague vaguely vaguer vaguest vain vainer vainest vainly vale vales valet
valets valiant valid validate valise valises valley valleys valor valour valuable value valued
values valuing valve valves vamp vampire vampires van vandal vandals vane vanes vanilla vanish
vanished vanishes vanity vans vantage vapid vapor vapors vapour vapours variable variant variants
varied varies variety various varnish vary varying vase vases vassal vassals vast vaster vastest
vastly vat vats vault vaulted vaulting vaults vaunt veal vector vectors veer veered veering veers
veg vegan vegans veggie veggies vehicle vehicles veil veiled veiling veils vein veins veldt vellum
velour velvet velvets velvety venal vend vended vending vendor vendors vends veneer veneers venison
venom venoms vent vented venting vents venture ventured ventures venue venues veranda verandas verb
verbal verbose verbs verdant verdict verdicts verge verged verges verging verified verifies verify
verily verity vermin vernal verse verses version versions versus vertex vertical vertigo verve very
vesper vessel vessels vest vested vestige vesting vestries vestry vests vet vetch veteran veterans
veto vetoed vetoes vetoing vets vetted vetting vex vexed vexes vexing via viable viaduct viaducts
vial vials vibe vibes vibrant vibrate vibrated vibrates vicar vicars vice vices vicious victim
victims victor victors victory video videos vie vied vies view viewed viewer viewers viewing views
vigil vigils vigor vigour viking vikings vile vilely viler vilest villa village villager villages
villain villains villas vim vine vinegar vinegars vines vineyard vintage vintages vinyl vinyls viol
viola violas violate violent violet violets violin violins viols viper vipers viral virile virtual
virtue virtues virus viruses visa visage visages visas viscous vise vises visible visibly vision
visions visit visited visiting visitor visitors visits visor visors vista vistas visual vital
vitally vitamin vitamins viva vivid vividly vixen vixens vocal vocals vodka vodkas vogue voice
voiced voices voicing void voided voiding voids voila volcano vole voles volley volleyed volleys
volt voltage volts voluble volume volumes vomit voodoo vortex vote voted voter voters votes voting
votive vouch vouched voucher vouchers vouches vouching vow vowed vowel vowels vowing vows voyage
voyaged voyages voyaging vulgar vulture vultures vying

wackier wackiest wacky wad waddle waddled waddles waddling wade waded wader waders wades wading wads
wafer wafers waffle waffled waffles waffling waft wafted wafting wafts wag wage waged wager wagered
wagering wagers wages wagged wagging waggle waggled waggles waggling waging wagon wagons wags
wagtail wagtails waif waifs wail wailed wailing wails waist waists wait waited waiter waiters
waiting waits waive waived waiver waivers waives waiving wake waked wakeful waken wakened wakening
wakens wakes waking walk walked walker walkers walking walks wall wallaby walled wallet wallets
walling wallop walloped wallops wallow wallowed wallows walls walnut walnuts walrus walruses waltz
waltzed waltzes waltzing wan wand wander wandered wanderer wanders wands wane waned wanes wangle
wangled wangles wangling waning wanly want wanted wanting wanton wants war warble warbled warbler
warblers warbles warbling ward warded warden wardens warder warders warding wardrobe wards ware
wares warfare warier wariest warily warlike warlock warlocks warlord warm warmed warmer warmest
warming warmly warms warmth warn warned warning warns warp warped warping warps warrant warrants
warren warrens warring warrior warriors wars wart warthog warthogs wartime warts warty wary was wash
washed washer washers washes washing washout washroom washtub wasp waspish wasps wastage waste
wasted waster wasters wastes wasting wastrel watch watched watcher watchers watches watching water
watered watering waters waterway watery watt wattle watts wave waved waver wavered wavering wavers
waves wavier waviest waving wavy wax waxed waxen waxes waxier waxiest waxing waxy way waylay ways
wayside waysides wayward weak weaken weakened weakens weaker weakest weakly weal wealth wealthy wean
weaned weaning weans weapon weapons wear wearer wearers wearied wearier wearies weariest wearily
wearing wears weary wearying weasel weasels weather weathers weave weaved weaver weavers weaves
weaving web webbed webbing webs website websites wed wedded wedding weddings wedge wedged wedges
wedging weds wee weed weeded weedier weediest weeding weeds weedy week weekday weekdays weekend
weekends weekly weeks weeny weep weepier weepiest weeping weeps weepy weevil weevils weft weigh
weighed weighing weighs weight weights weighty weir weird weirder weirdest weirdly weirdo weirs
welcome welcomed welcomes weld welded welder welders welding welds welfare well welled wellies
welling wells welly welt welter welts wen wend wended wending wends wens went wept were west western
wet wetland wetly wets wetted wetter wettest wetting whack whacked whacking whacks whale whaler
whalers whales wham wharf wharfs what whatever wheat wheedle wheel wheeled wheeling wheels wheeze
wheezed wheezes wheezing wheezy whelk whelks whelp whelps when whence whenever where whereas whereby
wherein whet whether whets whetted whetting whew whey which whiff whiffed whiffing whiffs while
whilst whim whimper whimpers whims whimsy whine whined whines whinge whining whinny whiny whip
whipped whippet whippets whipping whips whir whirl whirled whirling whirls whirr whisk whisked
whisker whiskers whiskey whiskies whisking whisks whisky whisper whispers whist whistle whistled
whistles whit white whiten whitened whitens whiter whites whitest whither whitish whittle whittled
whittles whiz whizz who whoa whoever whole wholes wholly whom whoop whooped whooping whoops whoosh
whopper whorl whorls whose why wick wicked wicker wicket wickets wicks wide widely widen widened
widening widens wider widest widget widgets widow widows width widths wield wielded wielding wields
wife wig wiggle wiggled wiggles wiggling wiggly wigs wigwam wigwams wild wildcat wilder wildest
wildlife wildly wile wiles wilful wilier wiliest will willed willing willow willows willowy wills
wilt wilted wilting wilts wily wimp wimple win wince winced winces winch winched winches winching
wincing wind windbag windbags winded windier windiest winding windmill window windows winds windup
windy wine wines wing winged winger wingers winging wings wink winked winking winkle winkles winks
winner winners winning winnow wins winsome winter winters wintrier wintry wipe wiped wiper wipers
wipes wiping wire wired wires wirier wiriest wiring wiry wisdom wise wisely wiser wisest wish wished
wishes wishful wishing wisp wispier wispiest wisps wispy wistful wit witch witches with wither
withered withers within without witless witness wits wittier wittiest wittily witty wives wizard
wizards wizened woad wobble wobbled wobbles wobblier wobbling wobbly woe woeful woes wok woke woken
woks wold wolf wolves woman womanly womb wombat wombats wombs women won wonder wondered wonders
wondrous wonkier wonkiest wonky wont woo wood wooded wooden woodier woodiest woodland woodpile woods
woodsy woody wooed woof wooing wool woolen woollen woollier woolly wools woos woozier wooziest woozy
word worded wordier wordiest wording words wordy wore work worked worker workers working workout
workouts works workshop world worldly worlds worm wormed worming worms wormy worn worried worries
worry worrying worse worsen worsened worsens worship worships worst worsted wort worth worthier
worthy would wound wounded wounding wounds wove woven wow wrack wraith wrangle wrangles wrap wrapped
wrapper wrappers wrapping wraps wrath wreak wreaked wreaking wreaks wreath wreathe wreaths wreck
wrecked wrecking wrecks wren wrench wrenched wrenches wrens wrest wrested wresting wrestle wrestled
wrestles wrests wretch wretches wriggle wriggled wriggles wring wringing wrings wrinkle wrinkled
wrinkles wrinkly wrist wrists writ write writer writers writes writhe writhed writhes writhing
writing writs written wrong wronged wronging wrongly wrongs wrote wrought wrung wry wryly

xenon xylem

yacht yachts yahoo yak yaks yam yams yank yanked yanking yanks yap yapped yapping yappy yaps yard
yards yarn yarns yarrow yaw yawl yawn yawned yawning yawns yay yea yeah year yearly yearn yearned
yearning yearns years yeast yeasts yeasty yell yelled yelling yellow yellows yells yelp yelped
yelping yelps yen yens yeoman yep yes yet yeti yetis yew yews yield yielded yielding yields yikes
yin yip yippee yob yobs yodel yodeled yodeling yodels yoga yoghurt yogi yogis yogurt yogurts yoke
yoked yokel yokels yokes yoking yolk yolks yon yonder yore you young younger youngest your yours
yourself youth youthful youths yowl yowled yowling yowls yucca yuccas yuck yucky yule yum yummier
yummiest yummy yup yurt yurts

zanier zaniest zany zap zapped zapping zaps zeal zealot zealots zealous zebra zebras zed zen zenith
zeniths zephyr zephyrs zero zeros zest zestful zestier zestiest zesty zigzag zigzags zilch zillion
zinc zing zinnia zinnias zip zipped zipper zippers zippier zippiest zipping zippy zips zit zither
zithers zodiac zombie zombies zonal zone zoned zones zoning zoo zoology zoom zoomed zooming zooms
zoos
