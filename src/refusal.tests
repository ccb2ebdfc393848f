pub fn messages(refusals: [Refusal]) -> List<Text> { refusals.map(refused => refused.message()) }
