1787-12-07  Delaware
1787-12-12  Pennsylvania
1787-12-18  New Jersey
1788-01-02  Georgia
1788-01-09  Connecticut
1788-02-06  Massachusetts
1788-04-28  Maryland
1788-05-23  South Carolina
1788-06-21  New Hampshire
1788-06-25  Virginia
1788-07-26  New York
1789-11-21  North Carolina
1790-05-29  Rhode Island
1791-03-04  Vermont
1792-06-01  Kentucky
1796-06-01  Tennessee
1803-03-01  Ohio
1812-04-30  Louisiana
1816-12-11  Indiana
1817-12-10  Mississippi
1818-12-03  Illinois
1819-12-14  Alabama
1820-03-15  Maine
1821-08-10  Missouri
1836-06-15  Arkansas
1837-01-26  Michigan
1845-03-03  Florida
1845-12-29  Texas
1846-12-28  Iowa
1848-05-29  Wisconsin
1850-09-09  California
1858-05-11  Minnesota
1859-02-14  Oregon
1861-01-29  Kansas
1863-06-20  West Virginia
1864-10-31  Nevada
1867-03-01  Nebraska
1876-08-01  Colorado
1889-11-02  North Dakota
1889-11-02  South Dakota
1889-11-08  Montana
1889-11-11  Washington
1890-07-03  Idaho
1890-07-10  Wyoming
1896-01-04  Utah
1907-11-16  Oklahoma
1912-01-06  New Mexico
1912-02-14  Arizona
1959-01-03  Alaska
1959-08-21  Hawaii
