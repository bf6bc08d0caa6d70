// The lines of the drawing: a side view, the deck and the cabins, on a sheet of 720 by 540. The
// two plans have the bow at the top, so port is on the left.
import ../rules/parts { Part }

pub table outline(part: Part) -> Literal {
  :mainsail          => "M190 48Q118 190 66 356H190Z"
  :genoa             => "M203 70L326 384Q265 381 208 372Q220 220 203 70Z"
  :mast              => "M192 28H200V380H192V367H60V360H192Z"
  :keel              => "M160 438H212L204 480H214Q224 488 212 495H158Q149 488 160 480H168Z"
  :rudder            => "M52 430L82 434L74 484Q65 489 58 482ZM104 444q-7 6 0 11q7-5 0-11q-7-5 0-9q7 4 0 9Z"
  :bow               => "M418 70Q433 40 444 16Q455 40 470 70L451 82 437 82Z"
  :port_bow          => "M374 256C379 176 398 112 418 70L437 82C418 120 400 184 395 256Z"
  :port_quarter      => "M384 472Q375 412 373 352Q371 304 374 256L395 256Q393 304 394 352Q397 412 406 472Z"
  :transom           => "M384 472L504 472 498 493Q444 501 390 493Z"
  :starboard_quarter => "M504 472Q513 412 515 352Q517 304 514 256L493 256Q495 304 494 352Q491 412 482 472Z"
  :starboard_bow     => "M514 256C509 176 490 112 470 70L451 82C470 120 488 184 493 256Z"
  :coachroof         => "M394 352Q393 304 395 256C400 184 418 120 437 82L451 82C470 120 488 184 493 256Q495 304 494 352Z"
  :cockpit           => "M406 472Q397 412 394 352L494 352Q491 412 482 472Z"
  :fore_cabin        => "M571 172Q583 116 604 74L644 74Q665 116 677 172Z"
  :saloon            => "M558 280Q560 224 570 176L678 176Q688 224 690 280L637 280 637 351 611 351 611 280Z"
  :galley            => "M558 351Q557 320 558 284L607 284 607 351Z"
  :heads             => "M690 351Q691 320 690 284L641 284 641 351Z"
  :aft_cabins        => "M570 467Q561 412 558 355L607 355 607 467ZM678 467Q687 412 690 355L641 355 641 467Z"
  :engine            => "M611 467L611 355 637 355 637 467Z"
}

pub table number_at(part: Part) -> (Int, Int) {
  :mainsail          => (152, 280)
  :genoa             => (250, 305)
  :mast              => (196, 40)
  :keel              => (186, 464)
  :rudder            => (67, 456)
  :bow               => (444, 58)
  :port_bow          => (395, 176)
  :port_quarter      => (384, 364)
  :transom           => (444, 484)
  :starboard_quarter => (504, 364)
  :starboard_bow     => (493, 176)
  :coachroof         => (444, 276)
  :cockpit           => (444, 396)
  :fore_cabin        => (624, 120)
  :saloon            => (624, 268)
  :galley            => (593, 318)
  :heads             => (655, 318)
  :aft_cabins        => (586, 416)
  :engine            => (624, 411)
}

// These are only there to make her look like a yacht.
pub const fittings: List<Text> = [
  // The hull, the coachroof and the stays, from the side.
  "M24 398L338 388Q333 412 322 428Q200 450 40 428ZM120 395L132 380H225L262 390",
  "M150 385H215M196 30L26 398M200 62L336 388M110 410h22m40-1h26m40-1h20",
  // The benches, the wheels, the coachroof, the hatches and the mast, from above.
  "M408 428L408 360 422 360 422 428ZM480 428L480 360 466 360 466 428ZM410 446L434 446M454 446L478 446",
  "M413 344L416 224Q422 172 444 168Q466 172 472 224L475 344ZM434 344L434 312 454 312 454 344Z",
  "M435 148L435 128 453 128 453 148ZM439 220a5 5 0 1 0 10 0a5 5 0 1 0-10 0",
  // The hull, the berths, the settees and the sinks, below.
  "M564 472Q555 412 553 352Q551 304 554 256C559 176 578 112 598 70Q613 40 624 16",
  "M684 472Q693 412 695 352Q697 304 694 256C689 176 670 112 650 70Q635 40 624 16M564 472L684 472",
  "M569 380L569 363 599 363 599 380ZM679 380L679 363 649 363 649 380ZM594 163L594 149 620 149 620 163ZM628 163L628 149 654 149 654 163Z",
  "M569 268L578 188 593 188 586 268ZM679 268L670 188 655 188 662 268ZM607 244L607 198 641 198 641 244Z",
  "M565 334a6 6 0 1 0 12 0a6 6 0 1 0-12 0M565 302a6 6 0 1 0 12 0a6 6 0 1 0-12 0M669 302a8 8 0 1 0 16 0a8 8 0 1 0-16 0",
]

pub const waterline = "M6 424q7-6 14 0t14 0M332 424q7-6 14 0t14 0"
