// Why `opinions` ends with each list's nearest entry.
part of lists

// What a list says by its entries for `domains[from..]`, of which the nearest comes first.
spec fn Lists.opinion(self, list: ListName, domains: [Domain], from: Int) -> Severity? {
  decreases domains.size - from
  claim if from >= 0 {
    (result is none) == every at in from..domains.size { not @ever_had(list, domains[at]) }
  }

  claim if from >= 0 and result is some(severity) {
    (severity is :allow and every at in from..domains.size { @entry(list, domains[at]) is none })
      or any at in from..domains.size {
        @entry(list, domains[at]) == severity
          and every nearer in from..at { @entry(list, domains[nearer]) is none }
      }
  }

  domain = try domains.get(from)
  wider = @opinion(list, domains, from + 1)
  if @ever_had(list, domain) { @entry(list, domain) else wider else :allow } else { wider }
}
