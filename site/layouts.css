/*
 * Every condition on the window's size is named here, and no other sheet has one of its own. A sheet
 * writes `@variant phone { … }`, which the build turns into a media query.
 */

/* Two traits, which the layouts are made from. A window may have either, both or neither. */

/* A seat has no room beside its collector, nor the desk for one row, so their parts are stacked. */
@custom-variant narrow (@media (max-width: 900px));

/* Height is scarce, so margins and type are trimmed. */
@custom-variant short (@media (orientation: landscape) and (max-height: 500px));

/*
 * The four layouts. A window gets just one, and views/saleroom.css sizes the portraits by it.
 *
 *   sideways   short, and at least 541 wide    such as 640 by 360
 *   phone      otherwise, up to 600 wide       such as 360 by 640
 *   tablet     otherwise, up to 900 wide       such as 800 by 600
 *   laptop     anything else                   such as 1280 by 800
 *
 * A phone on its side has the width to set a seat's parts abreast again, with its notes right under
 * it. So where a sheet has rules for narrow, short and sideways, they come in that order, and each
 * refines the one before.
 */
@custom-variant sideways { @variant short { @media (min-width: 541px) { @slot } } }
@custom-variant phone { @variant not-sideways { @media (max-width: 600px) { @slot } } }
@custom-variant tablet { @variant not-sideways { @variant narrow { @media (width > 600px) { @slot } } } }
@custom-variant laptop { @variant not-sideways { @variant not-narrow { @slot } } }

/* The rest each change one thing, where it stops fitting. First, in practice and in the sale alike. */

/* Three notebooks are sure to be abreast, even beside a scroll bar, so all their rows can be in view. */
@custom-variant wide-laptop { @variant laptop { @media (min-width: 960px) { @slot } } }

/* A seat is too narrow for two buttons abreast, and there's the height to stack them. */
@custom-variant upright-phone { @variant phone { @media (orientation: portrait) { @slot } } }

/* The lamps are spaced for seats of full width, under a wall of full height. */
@custom-variant no-lamps { @media (max-width: 1200px) { @slot } @variant sideways { @slot } }

/* The desk's five buttons share a row with the lot's name. */
@custom-variant small-desk-buttons { @variant short { @media (max-width: 700px) { @slot } } }

/* A desk that stayed in view would leave too little of the window, so it scrolls with the page. */
@custom-variant scrolling-desk (@media (max-height: 300px));

/* In the sale. */

/*
 * It can't be paused to scroll, so from 360 by 640 or 640 by 360 it's just the window's height. These
 * are in ems, so that larger text lets it scroll and doesn't cut it off.
 */
@custom-variant fitted-sale {
  @media (min-width: 22.5em) and (min-height: 40em), (min-width: 40em) and (min-height: 22.5em) { @slot }
}

/* Three timelines don't fit abreast, so the notebooks are in one column. */
@custom-variant stacked-notes { @media (max-width: 540px) { @slot } @variant upright-phone { @slot } }

/* The gap between the room and the notes can't be spared. */
@custom-variant close-notes { @variant narrow { @slot } @media (max-height: 720px) { @slot } }

/* The tally might not fit beside a name. It goes under every one, so that the timelines line up. */
@custom-variant tally-below (@media (max-width: 1100px));

/* A whole notebook doesn't fit, so it leaves out its tally, its lot's number and its theory's symbols. */
@custom-variant compact-notes {
  /* Three abreast would each be too narrow for them. */
  @media (max-width: 720px) { @slot }
  /* Even the smallest portraits leave too little height. */
  @media (max-height: 640px) { @slot }
  /* The tally's own line takes more height. */
  @variant tally-below { @media (max-height: 690px) { @slot } }
  /* So do the stacked seats and desk. */
  @variant narrow { @media (max-height: 760px) { @slot } }
}

/* The placard hangs in front of the portraits, and here they're too low for a large one. */
@custom-variant small-placard {
  @variant phone { @slot }
  @variant short { @slot }
  @variant narrow { @media (max-height: 720px) { @slot } }
}

/* The commission doesn't fit on one line with the reserve and the lead. */
@custom-variant commission-below (@media (max-width: 540px));

/* Outside the room. */

/* The foyer has room for three of its six collectors. */
@custom-variant small-crowd (@media (max-width: 700px));

/* The top bar has no room for the stage's name, nor the results' table for its margins. */
@custom-variant small-phone (@media (max-width: 480px));
