# Replication script for "Schooling, Firm Size and Pay". The data is made up.

proc winsorize(v, share)
  let $cap = quantile({v}, 1 - {share})
  replace {v} = $cap if {v} > $cap
end

# Table 1: the firms.
load "firms.csv"
derive firm_age = 2021 - founded
table firms summarize count() as firms, mean(size), mean(firm_age) by sector

# The workers' panel.
load "workers.csv"
merge "firms.csv" on firm: sector, size, founded
let $adult = 18
let $full_time = 35
derive experience = age - educ - 6
derive part_time = hours < $full_time
drop if age < $adult
for v in wage, hours, size
  call winsorize({v}, 0.05)
end
for v in wage, size
  derive log_{v} = log({v})
end
derive earnings = wage * hours * 52

# Table 2: summary statistics.
for v in earnings, hours, experience
  table summary "{v}" summarize count({v}) as n, mean({v}) as mean, sd({v}) as sd by female
end

# Table 3: wage growth.
sort by year
derive growth = wage / lag(wage) - 1 by id
table growth summarize median(growth) by region

# Table 4: the best paid, without outliers.
preserve
  while max(earnings) > mean(earnings) + 2 * sd(earnings)
    drop if earnings == max(earnings)
  end
  sort by earnings desc
  keep if row() <= 5
  table top list id, year, sector, earnings
end

# Table 5: the return to schooling, in each worker's last year.
keep if row() == count() by id
if mean(part_time) > 0.25
  drop if part_time
end
table returns regress log_wage on educ, female
