// Adjusts successive rankings, so that the attention each group accumulates tracks its promised
// share.
//
// Make a Controller, ask it to `rank` each list, and `record` which positions were seen. When
// a period ends, `close` it. Positions count from 0. All numbers are exact decimals.

pub module

must not panic
must terminate

// The calls' private steps are in steps/. The terms that their claims use are in definitions/, and
// the lemmas that prove them are in proofs/.
part steps/ranking, steps/recording
part definitions/accounts, definitions/adjustments, definitions/marks, definitions/order
part proofs/exposure

import json { Json }
import ./core/adjustments
import ./core/ledger { Ledger }
import ./core/ordering { Contender }
import ./core/serving
import ./core/showings

// An amount of attention, to six places, in any unit. A Balance is one that may be negative.
pub type Attention = ledger.Attention
pub type Balance = ledger.Balance

// A group's promise. Shares are relative, so 3 and 1 mean the same as 0.75 and 0.25. A Weight is
// the same kind of number, before it's known not to be negative.
pub type Share = ledger.Share
pub type Weight = ledger.Weight

// What a group has `brought_forward`, and the attention that it has been `due` and has `received`
// in the open period. `shortfall()` is the first two, less the third.
pub type Account = ledger.Account

// A closed `period`, and its `groups` in the order of the shares. Each group's line has its
// `brought_forward`, `due` and `received`, and its shortfall as `carried` and `written_off`.
pub type Statement = ledger.Statement
pub type StatementLine = ledger.StatementLine

// How many recorded rankings have `shown` a position, and in how many of those it was `seen`.
// Impossible counts are refused as they're read from JSON, or made by `Counts.of(seen, shown)`.
pub type Counts = showings.Counts

// An item's relevance, to nine places. Higher is better, and it may be negative.
pub type Score = ordering.Score

// A difference in score, which isn't negative.
pub type Margin = ordering.Margin

pub data Item is Json {
  // This is only carried along, so that you can tell which item is which.
  id: Text,

  group: Text,
  score: Score,

  // Marks the item as not to be boosted. It's then never put above a better item, nor above an
  // equal one that was supplied before it.
  no_boost: Bool = false,
}

pub data Settings is Json {
  shares: Map<Text, Share>,

  // What each position earns when it's seen, from the top. Later positions earn nothing.
  attention: List<Attention>,

  // No item is put above one whose score is higher by more than this.
  margin: Margin,
}

pub data Placement is Json {
  item: Item,

  // Where the item would be if the list were ordered by score alone.
  plain_position: Size,

  // How far the item's score is below the best one that it overtook, or 0 if it overtook none.
  boost: Margin,
}

pub data Ranking is Json {
  // The items, in the order to show them.
  placements: List<Placement>,

  // How much the boosts lowered the list's mean score, with each position weighted by its
  // attention. It's never more than the margin, and can only be negative if attention rises further
  // down the list.
  relevance_lost: Score,

  // Every group's account, as it stood when this ranking was made.
  accounts: Map<Text, Account>,

  // The period that this ranking was made in.
  period: Int = 1,
}

pub type Problem =
  | unknown_group(Text)
  | no_such_position(Int)
  | too_much_attention
  | unbalanced_accounts
  | unbalanced_brought_forward
  | no_such_period(Int)
  | too_many_periods

pub Problem is Shown {
  fn text(self) -> Text {
    match self {
      :unknown_group(group) => "the group \"{group}\" has no share in the settings"
      :no_such_position(position) => "the ranking has no position {position}"
      :too_much_attention => "the attention adds up to more than an account can hold"
      :unbalanced_accounts => "the saved accounts' shortfalls don't add up to zero"
      :unbalanced_brought_forward => "the saved amounts brought forward don't add up to zero"
      :no_such_period(period) => "there has been no period {period}"
      :too_many_periods => "the next period's number would be too large"
    }
  }
}

pub type Controller {
  attention: List<Attention>,
  margin: Margin,
  ledger: Ledger,
  counts: List<Counts>,
}
  claim fits(@attention)
  claim @counts.size == @attention.size

  // The settings stay as they were given, whatever is called, except for the shares that `close`
  // retires.
  claim every method { @margin == old @margin and @attention == old @attention }
  claim every method except [close] { identical(@ledger.shares, old @ledger.shares) }

// Starts with every account and count at zero.
pub fn Controller.new(take settings: Settings) -> Controller fails Problem {
  claim never panics
  claim fails == not fits((old settings).attention)
  claim if fails { fails :too_much_attention }
  claim if succeeds { result.has_settings(old settings) and result.period() == 1 }
  claim if succeeds {
    every _, account in result.accounts() { account.is_zero() }
  }

  claim if succeeds {
    every counts in result.counts() { counts.shown == 0 }
  }

  Controller.resume(settings, Map())
}

// Carries on from another controller's `accounts()`, `counts()` and `period()`, after a restart or
// to change the settings. New shares apply from now on, and a new group starts at zero. A group
// can't be left out, since what it's owed, or owes, would vanish, so retire it with `close` first.
// Counts stay with their positions: those past the end of the attention list are dropped, and a
// position that has none starts at zero.
pub fn Controller.resume(
  take settings: Settings,
  accounts: Map<Text, Account>,
  counts: [Counts] = [],
  period: Int = 1,
) -> Controller fails Problem {
  claim never panics

  spec knows_groups = every group, _ in accounts { (old settings).shares.has(group) }
  spec received = accounts.values().sum(account => account.received.units)
  spec has_room = fits((old settings).attention)
    and received + ledger.brought_behind_in(accounts) <= Int.max_value()

  spec brought_forward = accounts.values().sum(account => account.brought_forward.units)
  spec is_balanced = accounts.values().sum(account => account.due.units) == received

  // Whatever is valid is accepted, and a refusal names something that's really wrong.
  claim succeeds
    == (period >= 1 and knows_groups and has_room and brought_forward == 0 and is_balanced)
  claim if fails :unknown_group(group) {
    accounts.has(group) and not (old settings).shares.has(group)
  }

  claim if fails :too_much_attention { not has_room }
  claim if fails :unbalanced_accounts { brought_forward == 0 and not is_balanced }
  claim if fails :unbalanced_brought_forward { brought_forward != 0 }
  claim if fails :no_such_period(given) { given == period and period < 1 }
  claim never fails :no_such_position(_) | :too_many_periods

  // What was saved is kept as it was, and anything else starts at zero.
  claim if succeeds {
    result.has_settings(old settings) and result.period() == period
  }

  claim if succeeds {
    every group, account in accounts { result.accounts().get(group) == account }
  }

  claim if succeeds {
    every group, account in result.accounts() { accounts.has(group) or account.is_zero() }
  }

  claim if succeeds {
    every at, kept in result.counts() {
      if at < counts.size { kept == counts[at] } else { kept.shown == 0 }
    }
  }

  Settings { shares, attention, margin } = take settings
  if period < 1 { fail :no_such_period(period) }
  if ledger.add_up(attention) is none { fail :too_much_attention }
  for group, _ in accounts {
    if not shares.has(group) { fail :unknown_group(group) }
  }

  opened = Ledger.new(shares, accounts, period) catch e {
    match e {
      ledger.Full(_) => fail :too_much_attention
      ledger.Unbalanced(_) => fail :unbalanced_accounts
      ledger.UnbalancedBroughtForward(_) => fail :unbalanced_brought_forward
    }
  }

  var kept_counts = copy counts.first_items(attention.size)
  kept_counts.grow_to(attention.size, showings.never_shown)
  Controller { attention, margin, ledger: opened, counts: kept_counts }
}

// Returns the settings that are now in force.
pub fn Controller.settings(self) -> Settings {
  claim @has_settings(result)

  Settings { shares: @ledger.shares, attention: @attention, margin: @margin }
}

// Returns the open period's number. The first is 1.
pub fn Controller.period(self) -> Int { @ledger.period }

// Returns every group's account, in the order of the settings' shares.
pub fn Controller.accounts(self) -> read Map<Text, Account> { @ledger.accounts }

// Returns the counts of each position in the settings' attention, from the top.
pub fn Controller.counts(self) -> read List<Counts> { @counts }

// Orders the items by score, and boosts the groups that are behind. This changes no account, so a
// ranking that's never shown costs nothing.
pub fn Controller.rank(self, items: [Item]) -> Ranking fails Problem {
  claim never panics

  // It's only refused for an item whose group has no share.
  claim fails == items.any(item => not @accounts().has(item.group))
  claim if fails {
    fails :unknown_group(group)
      and items.any(item => item.group == group)
      and not @accounts().has(group)
  }

  // The ranking has exactly the items supplied, and the accounts and the period as they stand.
  claim if succeeds { is_permutation(items_of(result.placements), items) }
  claim if succeeds {
    identical(result.accounts, @accounts()) and result.period == @period()
  }

  // An item only passes a better one, or an equal one that was supplied first, if that's in another
  // group and within the margin, and it's for the sake of a group that's behind.
  claim if succeeds { @passes_better_only_with_reason(result.placements) }
  claim if succeeds { @leaves_plain_order_only_with_reason(result.placements) }

  // A marked item passes nothing, so it has no boost and never rises.
  claim if succeeds { marked_items_pass_nothing(result.placements) }
  claim if succeeds { marked_items_never_rise(result.placements) }

  // Boosts do happen: the top goes to the group that's furthest behind, of those that can reach it,
  // and every position goes to the item that README.md's "The order" says it should.
  spec slots = @attention.first_items(items.size)
  claim if succeeds and not @tries_other_orders(items) {
    if ordering.top_position_is_best(slots, @counts) {
      @is_neediest(result.placements[0].item, items)
    }
  }

  claim if succeeds and not @tries_other_orders(items) {
    every at in 0..items.size { @is_rightly_filled(at, result.placements, @counts) }
  }

  // Where a simpler order may serve better, the right one is taken. Whatever the attention, plain
  // order never serves a list with a mark better.
  spec plain = in_plain_order(items)
  claim if succeeds and @tries_other_orders(items) {
    @is_kept_of_three_orders(items_of(result.placements), plain)
  }

  claim if succeeds and items.any(item => item.no_boost) {
    not @serves_better(plain, items_of(result.placements))
  }

  // Each plain position and boost is true of the ranking, and the loss is to the nearest billionth.
  spec best = plain.map(item => item.score)
  claim if succeeds { has_true_plain_positions(result.placements, plain) }
  claim if succeeds { has_true_boosts(result.placements) }
  claim if succeeds {
    adjustments.is_mean_loss(result.relevance_lost.units, best, scores_of(result.placements), slots)
  }

  // No boost is more than the margin, nor is what any one position or the whole list loses.
  claim if succeeds {
    every placement in result.placements { placement.boost <= @margin }
  }

  claim if succeeds {
    adjustments.is_near(best, scores_of(result.placements), @margin.units)
  }

  claim if succeeds { result.relevance_lost <= @margin }
  claim if succeeds and adjustments.never_rises(@attention) { result.relevance_lost >= 0 }

  by_score = in_plain_order(items)
  contenders = @contenders_for(by_score)
  shortfalls = @ledger.shortfalls()
  order = serving.choose_order(contenders, shortfalls, @attention, @counts, @margin)
  placements = place(by_score, order)
  relevance_lost = @relevance_lost(by_score, order)

  proof passing_carries_over(self, placements, order, contenders, shortfalls)
  proof order_carries_over(self, items, by_score, placements, order, contenders, shortfalls)
  prove identical(scores_in(order, by_score), scores_of(placements))
  Ranking { placements, relevance_lost, accounts: @accounts(), period: @period() }
}

// Enters one showing of a ranking, of which the positions in `seen` were seen. A position that's
// listed twice counts once. Rankings may be recorded late, in any order, and once for each viewer.
// One from an earlier period is entered in the open one, and any of its groups that no longer has a
// share is left out.
pub fn Controller.record(edit self, ranking: Ranking, seen: [Int]) fails Problem {
  claim never panics

  spec is_valid = seen.all(position => 0 <= position < ranking.placements.size)
    and 1 <= ranking.period <= (old self).period()
    and (ranking.period < (old self).period()
      or ranking.placements.all(placement => (old self).accounts().has(placement.item.group)))

  spec round = seen_attention(ranking.placements, old @ledger.shares, old @attention, seen)
  spec has_room = round <= (old @ledger).room()

  // Whatever is valid is accepted, and a refusal names something that's really wrong.
  claim succeeds == (is_valid and has_room)
  claim if fails :no_such_position(position) {
    seen.has(position) and not (0 <= position < ranking.placements.size)
  }

  claim if fails :unknown_group(group) {
    ranking.period == @period() and ranking.has_group(group) and not @accounts().has(group)
  }

  claim if fails :too_much_attention { not has_room }
  claim if fails :no_such_period(period) {
    period == ranking.period and not (1 <= period <= @period())
  }

  claim never fails :unbalanced_accounts | :unbalanced_brought_forward | :too_many_periods

  // A refused report changes nothing, and no report changes the period.
  claim if fails { identical(self, old self) }
  claim @period() == (old self).period()

  // A group with nothing in the list is neither owed nor credited anything.
  claim every group: Text {
    ranking.has_group(group) or @accounts().get(group) == (old self).accounts().get(group)
  }

  // A group is credited with its positions that were seen, and what it brought forward stays.
  claim if succeeds {
    every group, account in @accounts() {
      account.received.units
        == (old self).accounts()[group].received.units
          + earned_by(group, ranking.placements, @attention, seen)
    }
  }

  claim every group, account in @accounts() {
    account.brought_forward == (old self).accounts()[group].brought_forward
  }

  // A group in the list is due its share of what was seen, so as much is due as was received.
  claim if succeeds {
    every group, account in @accounts() {
      before = (old self).accounts()[group]
      not ranking.has_group(group)
        or ledger.is_fair_due(
          account.due.units - before.due.units,
          account.received.units - before.received.units,
          round,
          @ledger.shares[group].units,
          promised_to(ranking.placements, @ledger.shares),
        )
    }
  }

  claim @accounts().values().sum(account => account.due)
    == @accounts().values().sum(account => account.received)

  // Each position that the ranking has is counted once, and the others are left alone.
  claim if succeeds {
    every at, after in @counts {
      showings.is_counted((old @counts)[at], after, at < ranking.placements.size, seen.has(at))
    }
  }

  if not (1 <= ranking.period <= @period()) { fail :no_such_period(ranking.period) }
  was_seen = check_positions(seen, ranking.placements.size)
  earned = @total_by_group(ranking, was_seen, proof_only(seen))
  for group, _ in earned { @refuse_if_unknown(group) }

  @ledger.settle(earned) catch ledger.Full(_) { fail :too_much_attention }

  // This comes last, since a report that's refused mustn't count.
  showings.enter(edit @counts, was_seen)
}

// Closes the period, opens the next, and returns the closed one's statement. No group is left
// further behind than `limit`, and what isn't carried is written off. A group in `retire` carries
// nothing, and loses its share and account. The counts are kept.
pub fn Controller.close(edit self, limit: Attention? = none, retire: [Text] = []) -> Statement
    fails Problem {
  claim never panics

  spec before = old @ledger
  spec is_last = before.period == Int.max_value()

  // Whatever is valid is accepted, and a refusal names something that's really wrong.
  claim succeeds == (retire.all(group => before.shares.has(group)) and not is_last)
  claim if fails {
    (fails :unknown_group(group) and retire.has(group) and not before.shares.has(group))
      or (fails :too_many_periods and is_last)
  }

  // A refused close changes nothing, and no close changes the counts.
  claim if fails { identical(self, old self) }
  claim identical(@counts, old @counts)

  // The statement follows the rule for what's carried, and the next period starts from it.
  claim if succeeds {
    before.closes_with(result, limit, retire) and @ledger.follows(result)
  }

  // Only the retired groups lose their shares.
  claim if succeeds {
    identical(
      @ledger.shares.entry_list(),
      before.shares.entry_list().filter(entry => not retire.has(entry.key)),
    )
  }

  // No group ends further behind or further ahead, changes sides, or is left past the limit.
  claim if succeeds {
    every group, account in @accounts() {
      was = before.accounts[group].exact_shortfall()
      now = account.exact_shortfall()
      (0 <= now <= was or was <= now <= 0) and if limit is some(most) { now <= most.units }
    }
  }

  // Nothing vanishes unrecorded.
  claim if succeeds {
    every group, account in before.accounts {
      result.groups.get(group) is some(line)
        and line.carried.units + line.written_off.units == account.exact_shortfall()
    }
  }

  claim if succeeds { result.groups.values().sum(line => line.carried.units) == 0 }
  claim if succeeds {
    result.groups.values().sum(line => line.written_off.units) == 0
  }

  for group in retire { @refuse_if_unknown(group) }
  if @period() == Int.max_value() { fail :too_many_periods }
  @ledger.close(limit, retire)
}

// Refuses a group that has no share. A misspelled one would otherwise take attention that appears
// in no account, or leave the real one unretired.
fn Controller.refuse_if_unknown(self, group: Str) fails Problem {
  if not @ledger.accounts.has(group) { fail :unknown_group(group) }
}
