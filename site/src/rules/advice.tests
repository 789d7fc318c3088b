import ./game { Move }
import ./journal { Journal }
import ./shop { Offer }

fn advice_after(moves: List<Move>, weeks: Size = 0) -> Advice {
  company = Journal { seed: 1, moves: moves + List.filled(weeks, Move.fly) }.replay()
  advise(company, outlook.look_ahead(company))
}

const dear = Move.set_offer(Offer { price: 300 })

expect advice_after([]) == :welcome
expect advice_after([:buy(:duck)]) == :short_of_pilots
expect advice_after([:buy(:duck), :hire]) == :low_cash
expect advice_after([:buy(:duck), :hire, :sell(:duck)]) == :spare_pilots
expect advice_after([], weeks: 1) == :can_grow
expect advice_after([:buy(:humbug), :hire], weeks: 1) == :steady
expect advice_after([:set_offer(Offer { is_on_sale: false })], weeks: 1) == :shop_shut
expect advice_after([:set_offer(Offer { price: 100 })], weeks: 40) == :oversold
expect advice_after([dear], weeks: 24) == :christmas
expect advice_after([dear], weeks: 104) == :closing
