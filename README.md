# quorum

A Stet package for nested, weighted quorum rules, such as "two of three regions, each by a weighted
majority".
