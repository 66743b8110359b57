February 6, 1911  from Lisbon
February 6, 1911  from Lisbon
February 10, 1911  from Lisbon
February 10, 1911  from Lisbon
February 13, 1911  from Lisbon
February 14, 1911  from Lisbon
May 10, 1911  from Madeira
May 13, 1911  from Madeira
May 17, 1911  from Madeira
May 18, 1911  from Madeira
May 18, 1911  from Madeira
May 20, 1911  from Madeira
May 21, 1911  from Madeira
May 23, 1911  from Madeira
June 30, 1911  from Dakar
July 2, 1911  from Dakar
July 5, 1911  from Dakar
July 5, 1911  from Dakar
September 27, 1911  from Cape Town
September 27, 1911  from Cape Town
September 29, 1911  from Cape Town
October 1, 1911  from Cape Town
October 3, 1911  from Cape Town
October 4, 1911  from Cape Town
December 23, 1911  from Zanzibar
December 27, 1911  from Zanzibar
December 31, 1911  from Zanzibar
January 3, 1912  from Zanzibar
January 6, 1912  from Zanzibar
January 10, 1912  from Zanzibar
January 10, 1912  from Zanzibar
March 26, 1912  from Colombo
March 28, 1912  from Colombo
March 30, 1912  from Colombo
March 31, 1912  from Colombo
April 2, 1912  from Colombo
June 16, 1912  from Singapore
June 18, 1912  from Singapore
June 21, 1912  from Singapore
June 21, 1912  from Singapore
June 23, 1912  from Singapore
August 26, 1912  from Fremantle
August 28, 1912  from Fremantle
September 1, 1912  from Fremantle
September 5, 1912  from Fremantle
September 7, 1912  from Fremantle
November 19, 1912  from Hobart
November 21, 1912  from Hobart
November 22, 1912  from Hobart
November 24, 1912  from Hobart
January 6, 1913  from Valparaíso
January 6, 1913  from Valparaíso
January 6, 1913  from Valparaíso
January 9, 1913  from Valparaíso
