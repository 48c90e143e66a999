// A dashboard that shows a consultation's opinion by submissions, by people or by distinct texts.
import icons { Icon }
import widgets/tooltips
import ./dashboard
import ./views/bar_chart { NeighborhoodChart, StanceChart }
import ./views/campaign_chart { CampaignChart }
import ./views/filter_bar { FilterBar }
import ./views/voice_switch { VoiceSwitch }

view Page() {
  <div class="page">
    <header class="masthead">
      <hgroup>
        <p class="eyebrow"><Icon name={icons.mails}/>"Campaign Letters and Single Voices"</p>
        <h1>{dashboard.title}</h1>
      </hgroup>
    </header>
    <main>
      <VoiceSwitch/>
      <FilterBar/>
      <CampaignChart/>
      <div class="workspace">
        <div class="charts">
          <StanceChart/>
          <NeighborhoodChart/>
        </div>
      </div>
    </main>
    <tooltips.Tooltips/>
  </div>
}
