// The lists' lengths share no factor, so every pairing is used before a name comes round again.
const first_names: List<Text> = """
  Ada Bertie Cleo Dev Edith Femi Greta Hamish Imogen Jamal Kit Lottie Mo Nia Otto Priya Quentin Rosa
  Sanjay Tilly Umar Vera Wilf Xin Yusuf Zara Agnes Bruno Carys Dot Emeka Flora Gus Hana Ivor June Kofi
  """.replace("\n", " ")
  .split(' ')
  .list()
  .map(it => copy it)

const surnames: List<Text> = """
  Abbott Bell Chen Dacosta Evans Finch Gupta Hughes Iqbal Jolly Khan Lark Moss Novak Okafor Patel
  Quill Rossi Singh Thorne Upton Vale Wren Yates Zielinski Bramble Costa Dunn Frost Gale Hay
  """.replace("\n", " ")
  .split(' ')
  .list()
  .map(it => copy it)

// `place` is the voucher's place in the ledger.
pub fn passenger_name(place: Size) -> Text {
  "{first_names[place % first_names.size]} {surnames[place * 7 % surnames.size]}"
}

expect [0, 1].map(it => passenger_name(it)) == ["Ada Abbott", "Bertie Hughes"]
expect Set.of(List.filled_by(1000, it => passenger_name(it))).size == 1000
